// What `--backup` keeps, and when it refuses.

import file_details
import server/scenarios { CommandResult, main_host, run_command, write_file }
import ../main { build_index, bytes_of, failure, names_in, on_machine, untimed }
import ./folders { lay_out }
import ./indexes { add_index, index_of_format_1, saved_earlier }

with scenarios

test "--backup keeps one step back, and a build without it leaves that alone" {
  brief = "plenty of vetiver, some iris, no musk --top 3 --quiet"
  on_machine(() => {
    expect run_command("build spring.idx --formulas 3000 --seed 7 --backup --quiet")
      == CommandResult {}
    expect run_command("check spring.idx.old")
      == failure(3, "\"spring.idx.old\": no such file or folder")

    for options in ["--formulas 5000 --seed 8", "--formulas 1000 --seed 9"] {
      expect run_command("build spring.idx {options} --backup --quiet") == CommandResult {}
    }

    expect run_command("find spring.idx {brief}") == CommandResult {
      stdout: """
        rank  formula  score         vetiver            iris
        1         791   1608  8 x 201 = 1608               -
        2         310   1564  8 x 162 = 1296  4 x  67 =  268
        3         754   1056  8 x 132 = 1056               -

        """,
    }

    expect run_command("build spring.idx --formulas 200 --seed 10 --quiet") == CommandResult {}
    expect run_command("find spring.idx.old {brief}") == CommandResult {
      stdout: """
        rank  formula  score         vetiver            iris
        1        1216   1736  8 x 217 = 1736               -
        2        1876   1684  8 x 191 = 1528  4 x  39 =  156
        3        4825   1664  8 x 208 = 1664               -

        """,
    }
  })
}

test "any file is kept byte for byte, and the new index is the same as without --backup" {
  previous: List<u8> = each(index_of_format_1(), copy saved_earlier, copy "no index".bytes, [])
  on_machine(() => {
    add_index()
    write_file("other", previous)
    build_index("other --formulas 300 --backup")
    expect bytes_of("other.old") == previous
    expect bytes_of("other") == bytes_of("index")
  })
}

test "a line names the backup by the path that was given, if a file was kept" {
  path =
    each("spring.idx", "./shelf//spring", "shelf/./spring", "shelf/../spring.old", "/tmp/spring")
  indexed = "Indexed 300 formulas: 3,602 postings in 40,570 bytes.\n"
  on_machine(() => {
    add_index()
    write_file("shelf/brief.txt", "rose")
    expect untimed("build {path} --formulas 300 --backup") == indexed
    expect untimed("build {path} --formulas 300 --backup")
      == "{indexed}Kept the previous index as {path}.old.\n"
    expect run_command("check {path}.old") == run_command("check index")
    expect untimed("build /dev/null --formulas 300 --backup") == indexed
  })
}

test "with nothing to keep, --backup leaves an earlier backup alone" {
  on_machine(() => {
    add_index()
    write_file("other.old", "earlier")
    build_index("other --formulas 300 --backup")
    expect bytes_of("other") == bytes_of("index")
    expect bytes_of("other.old") == "earlier".bytes
  })
}

test "--backup never moves a folder" {
  on_machine(() => {
    write_file("shelf/brief.txt", "plenty of rose\n")
    expect run_command("build shelf --formulas 10 --backup")
      == failure(3, "\"shelf\": it's a folder")
    expect bytes_of("shelf/brief.txt") == "plenty of rose\n".bytes
  })
}

test "a folder at the backup's name is refused, and the index stays" {
  on_machine(() => {
    add_index()
    previous = bytes_of("index")
    write_file("index.old/brief.txt", "rose")
    expect run_command("build index --formulas 20 --backup")
      == failure(3, "\"index.old\": it's a folder")
    expect bytes_of("index") == previous
  })
}

test "a backup is kept on a disk that has no hard links" {
  on_machine(() => {
    add_index()
    previous = bytes_of("index")
    write_file("index.old", "earlier")
    main_host().edit_disk((edit disk) => { disk.supports_links = false })
    build_index("index --formulas 20 --backup")
    expect bytes_of("index.old") == previous
  })
}

test "a backup that has to be copied has the index's permissions and time" {
  index = each("top/a/i", "top/cur")
  on_machine(() => {
    lay_out("top")
    original = main_host().run_function(() => {
      file_details.chmod("top/a/i", 0o640)
      file_details.metadata("top/a/i", follow: false)
    })

    main_host().edit_disk((edit disk) => {
      disk.supports_links = false
      disk.time += 1_000_000_000
    })

    build_index("{index} --formulas 0 --backup")
    backup: Path = if index == "top/cur" { "top/cur.old" } else { "top/a/i.old" }
    kept = main_host().run_function(() => file_details.metadata(backup, follow: false))
    expect kept?.mode == 0o640 and kept?.modified == original?.modified
  })
}

test "whatever fails during a build with --backup, the index that I had isn't lost" {
  has_links = each(true, false)
  on_machine(() => {
    add_index()
    build_index("plain --formulas 20")
    build_index("index.old --formulas 5")
    (earlier, previous, built) = (bytes_of("index.old"), bytes_of("index"), bytes_of("plain"))
    main_host().edit_disk((edit disk) => { disk.supports_links = has_links })
    names = (names_in(".") + [".fragrance-lock-1"]).sorted()

    outcome = simulate(() => run_command("build index --formulas 20 --backup"))
    files = (bytes_of("index"), bytes_of("index.old"))
    expect [(previous, earlier), (previous, previous), (built, previous)].has(files)
    if outcome.exit_code == 0 { expect files == (built, previous) }

    // The next build works, and clears away whatever was left.
    build_index("index --formulas 20 --backup")
    expect (bytes_of("index"), bytes_of("index.old")) == (built, files.0)
    expect names_in(".") == names
  })
}

test "a build that fills the disk leaves both the index and its earlier backup" {
  on_machine(() => {
    add_index()
    previous = bytes_of("index")
    write_file("index.old", "earlier")
    main_host().edit_disk((edit disk) => { disk.free_bytes = 1000 })
    expect run_command("build index --formulas 20 --backup").exit_code == 3
    expect bytes_of("index") == previous
    expect bytes_of("index.old") == "earlier".bytes
  })
}
