// Helpers that run the real main on a simulated machine. The tests that use them are in
// end_to_end/, which has a file for each subject.

import file_details
import server/scenarios { CommandResult, main_host, run_command }

// Runs a test's commands on a machine that has the program, and no files yet.
pub fn on_machine(scene: fn()) { scenarios.run(main, autostart: false, scene) }

// Runs a command that has to succeed, and returns what it printed before its time.
pub fn untimed(command: Str) -> Text {
  outcome = run_command(command)
  expect outcome.exit_code == 0 and outcome.stderr == ""
  (output, time) = outcome.stdout.cut_text("Took ")
  expect time?.ends_with(" ms.\n") == true
  output
}

pub fn build_index(arguments: Str) { _ = untimed("build {arguments}") }

// Runs a search of "index" that has to succeed, and returns what it prints with --quiet.
pub fn shortlist(arguments: Str) -> Text {
  outcome = run_command("find index {arguments} --quiet")
  expect outcome.exit_code == 0 and outcome.stderr == ""
  outcome.stdout
}

pub fn failure(exit_code: Int, message: Str) -> CommandResult {
  CommandResult { exit_code, stderr: "fragrance: {message}\n" }
}

pub fn refusal(reason: Str) -> CommandResult { failure(1, "the index is refused: {reason}") }

// Unlike `read_file_bytes`, this follows links, and finds a file by any of its names.
pub fn bytes_of(path: Path) -> List<u8> { main_host().run_function(() => io.read(path)) }

pub fn exists(path: Path) -> Bool { main_host().run_function(() => io.stat(path) is not none) }

pub fn names_in(folder: Path) -> List<Text> {
  main_host().run_function(() => io.list_names(folder))
}

pub fn make_folder(path: Path, mode: Int) {
  main_host().run_function(() => {
    io.make_folders(path)
    file_details.chmod(path, mode)
    io.sync_tree(".")  // Or a power cut could undo that.
  })
}
