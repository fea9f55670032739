// What a build leaves and says, whatever fails.

import file_details
import io
import server/scenarios {
  check_all_or_nothing, check_concurrent, main_host, run_command, start_command, write_file,
}
import ../main { build_index, bytes_of, exists, make_folder, on_machine }
import ./folders { differences, lay_out, survey }
import ./indexes { add_index }

with scenarios

test "the seed decides the formulas" {
  on_machine(() => {
    add_index()
    _ = run_command("build same --formulas 300 --seed 1")
    _ = run_command("build other --formulas 300 --seed 2")
    expect bytes_of("same") == bytes_of("index")
    expect bytes_of("other") != bytes_of("index")
  })
}

test "an index is rebuilt in a folder that can be written but not listed" {
  on_machine(() => {
    add_index()
    make_folder("drop", 0o333)
    write_file("drop/index", "previous")
    build_index("drop/index --formulas 300")
    expect bytes_of("drop/index") == bytes_of("index")
    build_index("drop/index --formulas 20 --backup")
    expect bytes_of("drop/index.old") == bytes_of("index")
  })
}

test "a path that ends in a slash is refused, and replaces no file" {
  on_machine(() => {
    add_index()
    previous = bytes_of("index")
    expect run_command("build {each("index/", "index/.", "other/")} --formulas 20").exit_code == 3
    expect bytes_of("index") == previous and not exists("other")
  })
}

test "whatever fails during a build, the index is the old one or the new one" {
  on_machine(() => {
    add_index()
    check_all_or_nothing("build index --formulas 20", reads: ["check index"])
  })
}

test "two commands at once act as if one ran after the other" {
  other = each("build index --formulas 9", "check index", "find index rose")
  on_machine(() => {
    add_index()
    check_concurrent("build index --formulas 20", other, reads: ["check index"])
  })
}

test "a build whose summary can't be written exits with 0, and says that it saved the index" {
  option = each("", "--backup")
  on_machine(() => {
    add_index()
    build_index("plain --formulas 20")
    process = start_command("build index --formulas 20 {option}")
    process.close_output()
    expect process.wait_for_exit(1m) == 0
    expect process.stderr().contains("the index was saved")
    expect bytes_of("index") == bytes_of("plain")
  })
}

test "if the disk fails once the new index is in place, the error says so" {
  on_machine(() => {
    add_index()
    build_index("plain --formulas 20")

    // The first sync is of the new file, and the next comes after it has its name.
    main_host().edit_disk((edit disk) => { disk.syncs_before_failure = 1 })
    outcome = run_command("build index --formulas 20")
    expect bytes_of("index") == bytes_of("plain")
    expect outcome.exit_code == 3 and outcome.stderr.contains("the index was replaced")
  })
}

test "whichever call to the disk fails, a build says truly whether it replaced the index" {
  set_time_limit(120s)
  command = "build {each("index", "link")} --formulas 0 {each("", "--backup")}"
  stays_broken = each(false, true)
  on_machine(() => {
    main_host().run_function(() => file_details.make_symlink("index", "link"))
    var good_calls = 0
    loop {
      main_host().run_function(() => {
        io.save("index", "previous")

        // Each round has to make the same calls, or counting them would skip some or never end.
        for name in io.list_names(".") {
          if name.starts_with(".fragrance-lock") { io.remove("./{name}") }
        }
      })

      failures = [good_calls].list() + List.filled(if stays_broken { 1000 } else { 0 }, 0)
      main_host().edit_disk((edit disk) => { disk.failing_calls = failures })
      outcome = run_command(command)
      unused = main_host().edit_disk((edit disk) => replace(edit disk.failing_calls, []))

      expect outcome.exit_code is 0 | 3
      is_said =
        outcome.exit_code == 0 or outcome.stderr.contains("fragrance: the index was replaced")
      expect is_said == (bytes_of("index") != "previous".bytes)

      // A partial file that's left behind may be one that the next user can't remove.
      if not stays_broken {
        expect survey(".").filter((name, bytes) => name.starts_with(".") and bytes.size > 0).keys()
          == []
      }

      if unused.size == failures.size { break }
      good_calls += 1
    }

    expect good_calls > 10
  })
}

// The limits in package.stet allow any file, so this is what holds a build to its own.
test "whatever fails, a build changes only the index, its backup and its own hidden files" {
  set_time_limit(120s)
  index = each("a/i", "cur", "door/link")
  wants_backup = each(false, true)
  backup = if index == "door/link" { "a/link.old" } else { "{index}.old" }
  on_machine(() => {
    lay_out("top")
    main_host().run_function(() => {
      for name in [".hidden", "i.old.old", "i.new", "i~", ".partial-backup-1"] {
        io.save("top/{name}", "a bystander")
        io.save("top/a/{name}", "a bystander")
      }

      // Writing into the index or its backup, and not replacing it, would change these.
      file_details.make_hard_link("top/a/i", "top/b/twin")
      file_details.make_hard_link("top/a/i.old", "top/b/twin.old")
      io.sync_tree("top")  // Or a power cut could take these away.
    })

    before = survey(".")
    option = if wants_backup { "--backup" } else { "" }
    outcome = simulate(() => run_command("build top/{index} --formulas 0 {option}"))
    strays = differences(before, survey(".")).filter(name => {
      (folder, last) = name.cut_last('/')
      is_own_hidden =
        not before.has(name) and folder is "top" | "top/a" and last?.starts_with(".") == true
      name != "top/a/i"
        and not (wants_backup and name == "top/{backup}")
        and not (outcome.exit_code != 0 and is_own_hidden)
    })

    expect strays == []
  })
}
