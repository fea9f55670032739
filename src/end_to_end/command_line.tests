// The commands other than `find`, the options that they share, mistakes and the help.

import server/scenarios { CommandResult, run_command, start_command, write_file }
import ../catalog
import ../generator
import ../main { bytes_of, failure, on_machine, untimed }
import ./indexes { add_index, index_of_format_1 }

with scenarios

test "an index is built, checked and listed" {
  on_machine(() => {
    add_index()
    expect untimed("build other --formulas 300")
      == "Indexed 300 formulas: 3,602 postings in 40,570 bytes.\n"
    expect run_command("check index") == CommandResult {
      stdout: "The index is sound: 300 formulas, 160 ingredients and 1,033 blocks.\n",
    }

    expect run_command("ingredients index").stdout.lines()[..3] == [
      "ingredient     formulas  share",
      "bergamot            178  59.3%",
      "cedar               176  58.6%",
    ]
  })
}

test "an index of format 1 is checked and listed" {
  on_machine(() => {
    add_index()
    write_file("old", index_of_format_1())
    expect run_command("check old") == CommandResult {
      stdout: "The index is sound: 300 formulas, 160 ingredients and 220 blocks.\n",
    }

    expect run_command("ingredients old") == run_command("ingredients index")
  })
}

test "show lists a formula as it was generated, strongest first" {
  formula = each(1, 112, 300)
  var parts = List<(Int, Int)>()
  generator.each_ingredient(
    1,
    u32(formula),
    (ingredient, strength) => parts.push((ingredient, strength)),
  )
  parts.sort_by(part => (-part.1, part.0))
  on_machine(() => {
    add_index(format: each(1, 2))
    lines = run_command("show index {formula}").stdout.lines()
    expect lines[1..].map(line => line.words().list().join(" "))
      == parts.map(part => "{catalog.names[part.0]} {part.1}")
  })
}

test "show lists the last formula, and refuses the next" {
  on_machine(() => {
    expect run_command("build index --formulas 12 --seed 21 --quiet") == CommandResult {}
    expect run_command("show index 12") == CommandResult {
      stdout: """
        ingredient  strength
        opoponax         216
        cedar            206
        sandalwood        66
        jasmine           35
        lemon             25
        almond            24
        honey             20
        pine              12
        vetiver           11
        tonka              7
        mandarin           4
        leather            3

        """,
    }

    expect run_command("show index 13")
      == failure(2, "there's no formula 13: the index has 12, numbered from 1")
  })
}

test "show refuses a formula that the index doesn't have" {
  formula = each(0, 301)
  on_machine(() => {
    add_index()
    expect run_command("show index {formula}")
      == failure(2, "there's no formula {formula}: the index has 300, numbered from 1")
  })
}

test "with --quiet, find prints only its table, build prints nothing, and errors are the same" {
  on_machine(() => {
    add_index()
    expect run_command("build same --formulas 300 --quiet") == CommandResult {}
    expect bytes_of("same") == bytes_of("index")

    table = untimed("find index some iris, rose").cut_text("\n\n").0 + "\n"
    expect run_command("find index some iris, rose --quiet") == CommandResult { stdout: table }

    for command in ["find index some", "find missing rose", "build no/folder --formulas 1"] {
      expect run_command("{command} --quiet") == run_command(command)
    }
  })
}

test "mistakes in the command, and files that can't be used" {
  on_machine(() => {
    add_index()
    expect run_command("check missing") == failure(3, "\"missing\": no such file or folder")
    expect run_command("build no/folder --formulas 1").exit_code == 3
    expect run_command("build index --formulas 4294967296").exit_code == 2
    expect run_command("find index some")
      == failure(2, "\"some\" has to be followed by an ingredient")
    expect run_command("find index rose --top 0").exit_code == 2
    expect run_command("find index").exit_code == 2
    expect run_command("").exit_code == 2
    expect run_command("--help").stdout.contains("usage")
  })
}

test "the help explains each kind of condition" {
  on_machine(() => {
    help = run_command(each("--help", "find --help")).stdout
    for words in ["no musk", "must have", "at least 20", "at most 10"] {
      expect help.contains(words)
    }
  })
}

test "the help explains --backup" {
  on_machine(() => {
    help = run_command(each("--help", "build --help")).stdout
    expect help.contains("--backup") and help.contains("INDEX.old")
  })
}

test "a reader that goes away ends the tool with 141" {
  on_machine(() => {
    add_index()
    process = start_command("ingredients index")
    process.close_output()
    expect process.wait_for_exit(1m) == 141
  })
}
