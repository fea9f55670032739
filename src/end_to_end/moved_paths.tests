// Builds with `--backup` while someone else renames a folder, changes a link or replaces the index.

import file_details
import io
import server/scenarios { main_host }
import ../main { build_index, bytes_of, failure, names_in, on_machine }
import ./folders { at_each_pause, differences, lay_out, survey }

with scenarios

type Move = rename_folder | renew_folder | swap_folders | point_door | point_link

fn Move.make(self, top: Path) {
  main_host().run_function(() => match self {
    :rename_folder => io.rename("{top}/a", "{top}/c")
    :renew_folder => {
      io.rename("{top}/a", "{top}/c")
      io.make_folders("{top}/a")
    }
    :swap_folders => {
      io.rename("{top}/a", "{top}/c")
      io.rename("{top}/b", "{top}/a")
    }
    :point_door => point("{top}/door", "b")
    :point_link => point("{top}/cur", "b/i")
  })
}

// As `ln -sfn` does.
fn point(link: Path, target: Path) {
  file_details.make_symlink(target, "{link}.new")
  io.rename("{link}.new", link)
}

// Returns what the move leaves of the usual layout if there's no build.
fn survey_after(move: Move) -> Map<Text, List<u8>> {
  lay_out("unbuilt")
  move.make("unbuilt")
  survey("unbuilt")
}

// Whether a build has begun its new file in this folder, and not finished it. The header is last.
fn is_half_built(folder: Path) -> Bool {
  names_in(folder).any(name => {
    name.ends_with(".saving~") and not bytes_of("{folder}/{name}").starts_with("FRAGIDX")
  })
}

test "if its folder is renamed or its link is changed as it's written, a build changes nothing" {
  set_time_limit(120s)
  (index, move) = each(("top/a/i", Move.swap_folders), ("top/cur", Move.point_link))
  on_machine(() => {
    unbuilt = survey_after(move)
    var tried = 0
    at_each_pause(
      "{index} --formulas 300 --backup",
      set_up: () => lay_out("top"),
      meanwhile: () => {
        is_due = is_half_built("top/a")
        if is_due { move.make("top") }
        is_due
      },
      check_run: paused => if paused.meanwhile {
        tried += 1
        expect differences(unbuilt, survey("top")) == []
        expect paused.outcome == failure(
          3,
          "\"{index}\" no longer leads where it did when the build began, so the index is as it was",
        )
      },
    )

    expect tried > 0
  })
}

test "whenever a path comes to lead elsewhere, a build keeps the file that it replaces, or changes none" {
  set_time_limit(120s)
  (index, move) = each(
    ("a/i", Move.rename_folder),
    ("a/i", Move.renew_folder),
    ("a/i", Move.swap_folders),
    ("a/link", Move.swap_folders),
    ("cur", Move.swap_folders),
    ("cur", Move.point_link),
    ("door/i", Move.point_door),
    ("door/link", Move.point_door),
  )
  on_machine(() => {
    build_index("plain --formulas 0")
    unbuilt = survey_after(move)
    at_each_pause(
      "top/{index} --formulas 0 --backup",
      set_up: () => lay_out("top"),
      meanwhile: () => move.make("top"),
      check_run: paused => {
        built = survey("top")
        changed = differences(unbuilt, built)
        if paused.outcome.exit_code != 0 {
          expect paused.outcome.exit_code == 3 and changed == []
          return
        }

        [replaced] = changed.filter(name => built.get(name) == bytes_of("plain")) else {
          panic("no new index among {changed}")
        }

        beside = if index == "cur" { "" } else { "{replaced.cut('/').0}/" }
        backup = "{beside}{index.split('/').last() else index}.old"
        expect changed
          == if unbuilt.has(replaced) { [replaced, backup].sorted() } else { [replaced] }
        expect built.get(backup) == unbuilt.get(replaced)
      },
    )
  })
}

test "a file that's moved over the index is kept, unless it lands just before the build's rename" {
  set_time_limit(120s)
  index = each("top/a/i", "top/cur")
  on_machine(() => {
    var lost_at = List<Int>(), last_replaced_at = 0
    at_each_pause(
      "{index} --formulas 0 --backup",
      set_up: () => lay_out("top"),
      meanwhile: () => main_host().run_function(() => io.rename("top/b/i", "top/a/i")),
      check_run: paused => {
        expect paused.outcome.exit_code == 0
        kept = survey("top").get("{index.trim_prefix("top/")}.old")
        if bytes_of("top/a/i") == "b/i".bytes {
          expect kept == "a/i".bytes
        } else {
          last_replaced_at = paused.operation
          if kept != "b/i".bytes { lost_at.push(paused.operation) }
        }
      },
    )

    // These are the operations of `commit_unsynced`, of which the last is the rename.
    expect lost_at == [last_replaced_at - 2, last_replaced_at - 1, last_replaced_at]
  })
}
