// Helpers that lay out folders and links, act on them during a build, and see what has changed.

import file_details
import io
import sim
import server/scenarios { CommandResult, main_host, run_command }

// Two folders with an index, a backup and a link in each, and links to the first folder and its
// index. Each file holds the name that it starts with.
pub fn lay_out(top: Path) {
  main_host().run_function(() => {
    io.remove_tree(top)
    for folder in ["a", "b"] {
      io.make_folders("{top}/{folder}")
      for name in ["i", "i.old", "link.old"] { io.save("{top}/{folder}/{name}", "{folder}/{name}") }
    }

    file_details.make_symlink("i", "{top}/a/link")
    file_details.make_symlink("i", "{top}/b/link")
    file_details.make_symlink("a", "{top}/door")
    file_details.make_symlink("a/i", "{top}/cur")
    io.save("{top}/cur.old", "cur.old")
  })
}

// Returns what each file holds and where each link leads, for all that's below a folder.
pub fn survey(top: Path) -> Map<Text, List<u8>> {
  main_host().run_function(() => {
    folder = io.Folder.open_to_read(top)
    var found = Map<Text, List<u8>>()
    for entry in folder.walk("", _ => true) {
      found[entry.name] = match entry.stat.kind {
        :file => folder.read(entry.name)
        :link => concat(["link to ", file_details.link_target_in(folder, entry.name)])
        else => copy "{entry.stat.kind}".bytes
      }
    }

    found
  })
}

// Returns what was added, changed or removed, apart from an empty lock.
pub fn differences(before: Map<Text, List<u8>>, after: Map<Text, List<u8>>) -> List<Text> {
  names = Set.of(before.keys() + after.keys()).keys()
  names
    .filter(name => before.get(name) != after.get(name))
    .filter(name => not (name.ends_with("/.fragrance-lock-1") and after.get(name) == "".bytes))
    .sorted()
}

// How a build ended, and what was done while it was paused before that file operation.
pub data Paused<T> { operation: Int, outcome: CommandResult, meanwhile: T }

// Runs a build once for each of its file operations, and pauses it just before that one for someone
// else to act. Each run starts with `set_up`.
pub fn at_each_pause<T: Owned>(
  arguments: Str,
  set_up: fn(),
  meanwhile: concurrent fn() -> T,
  check_run: fn(Paused<T>),
) {
  var operation = 1
  loop {
    set_up()
    (outcome, done) = sim.pause_at_file_operation(
      operation,
      1m,
      () => run_command("build {arguments}"),
      _ => meanwhile(),
    )
    check_run(Paused { operation, outcome, meanwhile: done else break })
    operation += 1
  }

  // Any build makes more than this, so fewer would mean that it wasn't being paused.
  expect operation > 20
}
