// Builds with `--backup` take turns, by lock files that stop no other user.

import file_details
import io
import server/scenarios {
  CommandResult, check_concurrent, main_host, run_command, start_command, write_file,
}
import ../main { build_index, bytes_of, exists, failure, make_folder, names_in, on_machine }
import ./folders { at_each_pause, lay_out }
import ./indexes { add_index }

with scenarios

test "a build with --backup and another command act as if one ran after the other" {
  other = each("build index --formulas 9 --backup --quiet", "check index", "check index.old")
  on_machine(() => {
    // Start with neither file, or with both.
    for count in 0..each(0, 2) { build_index("index --formulas {count} --backup") }
    check_concurrent("build index --formulas 20 --backup --quiet", other, reads: [
      "check index", "check index.old",
    ])
  })
}

test "two builds with --backup take turns, by whichever paths they reach the index" {
  (first, second) = each(("top/cur", "top/a/i"), ("top/a/i", "top/cur"), ("top/cur", "top/a/link"))
  on_machine(() => {
    lay_out("top")
    check_concurrent(
      "build {first} --formulas 0 --backup --quiet",
      "build {second} --formulas 1 --backup --quiet",
      reads: ["check top/a/i", "check {first}.old", "check {second}.old"],
    )
  })
}

test "two builds with --backup take turns in a folder that everyone may write" {
  on_machine(() => {
    make_folder("shelf", 0o1777)
    build_index("shelf/i --formulas 2")
    check_concurrent(
      "build shelf/i --formulas 0 --backup --quiet",
      "build shelf/i --formulas 1 --backup --quiet",
      reads: ["check shelf/i", "check shelf/i.old"],
    )
  })
}

// The fake disk enforces only a file's owner's permissions. So what earlier users left is made
// read-only, and a build that ignores permissions stands for one of those users.
fn ignore_permissions(are_ignored: Bool) {
  main_host().edit_disk((edit disk) => { disk.ignores_modes = are_ignored })
}

// Makes the folder "top", with the index "i" and the locks that another user's build left.
fn leave_locks() {
  main_host().run_function(() => io.remove_tree("top"))
  write_file("top/i", "original")
  build_index("top/other --formulas 0 --backup")
  for name in names_in("top").filter(name => name.starts_with(".")) {
    main_host().run_function(() => file_details.chmod("top/{name}", 0o444))
  }
}

test "two builds take turns, whether or not each may write what earlier builds left" {
  set_time_limit(120s)
  (is_first_free, is_second_free) = each((true, false), (false, true), (false, false))
  on_machine(() => {
    for count in 0..=1 { build_index("plain{count} --formulas {count}") }
    (first_index, second_index) = (bytes_of("plain0"), bytes_of("plain1"))
    at_each_pause(
      "top/i --formulas 0 --backup --quiet",
      set_up: () => {
        leave_locks()
        ignore_permissions(is_first_free)
      },
      meanwhile: () => {
        ignore_permissions(is_second_free)
        second = start_command("build top/i --formulas 1 --backup --quiet")
        _ = second.wait_for_exit(20ms)
        ignore_permissions(is_first_free)
        second
      },
      check_run: paused => {
        expect paused.outcome.exit_code == 0 and paused.meanwhile.wait_for_exit(1m) == 0
        files = (bytes_of("top/i"), bytes_of("top/i.old"))
        expect [(first_index, second_index), (second_index, first_index)].has(files)
      },
    )
  })
}

test "everyone may read a lock from the moment that it has its name, whatever the umask" {
  folder_mode = each(0o700, 0o770, 0o1777)
  on_machine(() => {
    make_folder("shelf", folder_mode)
    main_host().edit_disk((edit disk) => { disk.default_umask = 0o077 })
    outcome = simulate(() => run_command("build shelf/index --formulas 0 --backup"))
    lock = main_host()
      .run_function(() => file_details.metadata("shelf/.fragrance-lock-1", follow: false))
    if outcome.exit_code == 0 or lock is not none { expect lock?.mode == 0o644 and lock?.size == 0 }
  })
}

test "a lock that can't be read is refused before any formula is made" {
  on_machine(() => {
    add_index()
    previous = bytes_of("index")
    write_file("shelf/index", previous)
    write_file("shelf/.fragrance-lock-1", "")
    main_host().run_function(() => file_details.chmod("shelf/.fragrance-lock-1", 0))
    expect run_command("build shelf/index --formulas 4294967295 --backup")
      == failure(3, "\"shelf/.fragrance-lock-1\": access is denied")
    expect bytes_of("shelf/index") == previous and not exists("shelf/index.old")
  })
}

test "one lock does for every build on a disk whose files all have the same permissions" {
  mode = each(0o700, 0o777)
  on_machine(() => {
    main_host().edit_disk((edit disk) => {
      disk.fixed_mode = mode
      disk.supports_links = false
      disk.supports_new_renames = false
    })

    main_host().run_function(() => io.make_folders("stick"))
    for _ in 0..3 { build_index("stick/index --formulas 0 --backup") }
    expect names_in("stick") == [".fragrance-lock-1", "index", "index.old"]
  })
}

test "builds go ahead in a folder where an earlier version left its lock" {
  brief = "plenty of rose, some iris, no musk --top 3 --quiet"
  on_machine(() => {
    write_file("shared/.fragrance-lock", "")
    for order in [
      "a --formulas 900 --seed 11",
      "b --formulas 700 --seed 12",
      "b --formulas 400 --seed 13",
    ] {
      expect run_command("build shared/{order} --backup --quiet") == CommandResult {}
    }

    expect run_command("find shared/b {brief}") == CommandResult {
      stdout: """
        rank  formula  score            rose            iris
        1          65   1336  8 x 167 = 1336               -
        2         139    880  8 x 110 =  880               -
        3         131    836  8 x  45 =  360  4 x 119 =  476

        """,
    }

    expect run_command("find shared/b.old {brief}") == CommandResult {
      stdout: """
        rank  formula  score            rose            iris
        1         574   1072  8 x 134 = 1072               -
        2         589    984  8 x 123 =  984               -
        3         652    980  8 x 121 =  968  4 x   3 =   12

        """,
    }

    expect run_command("find shared/a {brief}") == CommandResult {
      stdout: """
        rank  formula  score            rose            iris
        1         676   2084  8 x 252 = 2016  4 x  17 =   68
        2         743   1728  8 x 216 = 1728               -
        3         730   1676  8 x 202 = 1616  4 x  15 =   60

        """,
    }

    expect run_command("check shared/a.old")
      == failure(3, "\"shared/a.old\": no such file or folder")
  })
}
