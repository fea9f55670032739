// These tests run the real main on a simulated machine.
import server/scenarios {
  CommandResult, check_all_or_nothing, check_concurrent, read_file_bytes, run_command,
  start_command, write_file,
}

// Runs a test's commands on a machine where the file "index" has 300 formulas.
fn with_index(scene: fn()) {
  scenarios.run(main, autostart: false, () => {
    expect run_command("build index --formulas 300").exit_code == 0
    scene()
  })
}

fn bytes_of(path: Str) -> List<u8> { read_file_bytes(path) else panic("{path} is missing") }

// Runs a command that has to succeed, and returns what it printed before its time.
fn untimed(command: Str) -> Text {
  outcome = run_command(command)
  expect outcome.exit_code == 0 and outcome.stderr == ""
  (output, time) = outcome.stdout.cut_text("Took ")
  expect time?.ends_with(" ms.\n") == true
  output
}

fn failure(exit_code: Int, message: Str) -> CommandResult {
  CommandResult { exit_code, stderr: "fragrance: {message}\n" }
}

fn refusal(reason: Str) -> CommandResult { failure(1, "the index is refused: {reason}") }

test "an index is built, checked and listed" with scenarios {
  with_index(() => {
    expect untimed("build other --formulas 300")
      == "Indexed 300 formulas: 3,602 postings in 11,814 bytes.\n"
    expect run_command("check index") == CommandResult {
      stdout: "The index is sound: 300 formulas, 160 ingredients and 220 blocks.\n",
    }

    expect run_command("ingredients index").stdout.lines()[..3] == [
      "ingredient     formulas  share",
      "bergamot            178  59.3%",
      "cedar               176  58.6%",
    ]
  })
}

test "the seed decides the formulas" with scenarios {
  with_index(() => {
    _ = run_command("build same --formulas 300 --seed 1")
    _ = run_command("build other --formulas 300 --seed 2")
    expect bytes_of("same") == bytes_of("index")
    expect bytes_of("other") != bytes_of("index")
  })
}

test "a file that isn't a whole index is refused, and nothing is printed" with scenarios {
  command = each("check bad", "ingredients bad")
  with_index(() => {
    good = bytes_of("index")
    for size in [0, 10, 100, good.size - 1] {
      write_file("bad", good[..size])
      expect run_command(command) == refusal("it's truncated")
    }

    write_file("bad", good + [0])
    expect run_command(command) == refusal("it has extra bytes at the end")
    write_file("bad", "rose, jasmine and a little musk\n")
    expect run_command(command) == refusal("it isn't a fragrance index")
  })
}

test "check finds damage in any list" with scenarios {
  with_index(() => {
    var bytes = bytes_of("index")
    bytes[bytes.size - 1] ^= 1
    write_file("bad", bytes)
    expect run_command("check bad") == refusal("its list for gunpowder is damaged")
  })
}

test "mistakes in the command, and files that can't be used" with scenarios {
  with_index(() => {
    expect run_command("check missing") == failure(3, "\"missing\": no such file or folder")
    expect run_command("build no/folder --formulas 1").exit_code == 3
    expect run_command("build index --formulas 4294967296").exit_code == 2
    expect run_command("").exit_code == 2
    expect run_command("--help").stdout.contains("usage")
  })
}

test "whatever fails during a build, the index is the old one or the new one" with scenarios {
  with_index(() => check_all_or_nothing("build index --formulas 20", reads: ["check index"]))
}

test "two commands at once act as if one ran after the other" with scenarios {
  other = each("build index --formulas 9", "check index")
  with_index(() => check_concurrent("build index --formulas 20", other, reads: ["check index"]))
}

test "a reader that goes away ends the tool with 141" with scenarios {
  with_index(() => {
    process = start_command("ingredients index")
    process.close_output()
    expect process.wait_for_exit(1m) == 141
  })
}
