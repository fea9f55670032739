// The command line. It exits with 1 if the index is refused, with 2 for a mistake in the command,
// and with 3 if a file can't be read or written.

import cli
import io
import system
import ./formula { Formula }
import ./index as indexes
import ./disk/backup
import ./disk/saving
import ./indexer
import ./layout { Refusal }
import ./ranking { Places }
import ./report
import ./wishes { Mistake }

// Ranks generated fragrance formulas against a wish list, such as "rose=7 oud=2" or
// "plenty of vetiver, some iris, a little oud and a trace of smoke".
type Command =
  // generate formulas and save their index
  // With --backup, the previous index is kept as INDEX.old.
  | build(index: cli.File, Build)
  // list the best formulas for a wish list
  // Conditions can go anywhere among the wishes. They add nothing to a score,
  // and only formulas that meet them all are ranked. The strength has to be:
  // 0 for "no musk", 1 or more for "must have saffron",
  // 20 or more for "at least 20 patchouli", and
  // 10 or less, which includes 0, for "at most 10 of oakmoss".
  | find(index: cli.File, wishes: Words, Find)
  | show(index: cli.File, formula: Formula)  // list all that's in one formula
  | ingredients(index: cli.File)             // list the ingredients, most popular first
  | check(index: cli.File)                   // refuse the index if any part is damaged

data Build {
  formulas: Formula = 10_000_000,  // how many formulas to generate
  seed: u64 = 1,                   // the same seed gives the same formulas
  backup: Bool,                    // keep the file at INDEX as INDEX.old, replacing any earlier one
  quiet: Bool,                     // print nothing but errors
}

data Find {
  top: Places = 20,  // how many formulas to list
  all: Bool,         // add "must have" for every wish
  quiet: Bool,       // leave out the report of blocks, and the time
}

type Words = List<Text> where it.size > 0

Command is cli.Cli
Build is cli.Cli
Find is cli.Cli

fn build(index: cli.File, options: Build) -> Text {
  order = indexer.Order { seed: options.seed, formula_count: options.formulas }
  saved = saving.save(index.path(), order, options.backup)
  if options.quiet { return "" }

  posting_count = saved.progress.counts.sum(counts => counts.postings)
  summary = report.built(options.formulas, posting_count, order.file_size(saved.progress))
  if not saved.has_kept_previous { return summary }

  // A Path doesn't always print as it was typed.
  summary + report.kept("{index.text()}{backup.suffix}")
}

fn find(path: Path, words: [Text], options: Find) -> Text {
  index = indexes.open(path)
  terms = wishes.parse(words.join(" "), index.ingredient_names(), options.all)
  found = index.find(terms, options.top)
  shortlist =
    report.ranking(terms, found.matches) + report.shortfall(terms, found.matches.size, options.top)
  if options.quiet { return shortlist }
  shortlist + "\n" + report.skipping(terms, found.blocks, found.unpacked)
}

data NoSuchFormula { formula: Formula, formula_count: Formula }

fn show(path: Path, formula: Formula) -> Text {
  index = indexes.open(path)
  formula_count = index.contents().formula_count
  if not (1 <= formula <= formula_count) { fail NoSuchFormula { formula, formula_count } }
  report.recipe(index.ingredient_names(), index.strengths_in(formula))
}

fn check(path: Path) -> Text {
  index = indexes.open(path)
  index.check()
  report.checked(index.contents())
}

fn timed<E>(is_quiet: Bool, work: fn() -> Text fails E) -> Text {
  start = Clock.monotonic()
  output = work()
  if is_quiet { return output }
  output + report.took(Clock.monotonic() - start)
}

// Returns all of the output, so that nothing is printed from an index that's then refused.
fn run(command: Command) -> Text {
  // Only a build changes any file.
  claim never uses files except [files.read, saving.save]
  claim if command is not :build(_, _) { saving.save never called }

  match command {
    :build(index, options) => timed(options.quiet, () => build(index, options))
    :find(index, words, options) => timed(options.quiet, () => find(index.path(), words, options))
    :show(index, formula) => show(index.path(), formula)
    :ingredients(index) => report.ingredients(indexes.open(index.path()).contents())
    :check(index) => check(index.path())
  }
}

fn complain(exit_code: u8, message: Str) -> u8 {
  io.report(exit_code, "fragrance: {system.unquoted_line(message)}")
}

// A build that seemed to have failed would be run again, and that would replace its backup.
fn print_summary(summary: Str) {
  // With `with_stdout`, lost output would change the exit code.
  io.write_stdout(summary) catch e {
    _ = complain(0, "the index was saved, but its summary couldn't be written: {e}")
  }
}

fn main() -> u8 {
  // No answer is printed until the whole command has succeeded, so none comes from a refused index.
  claim before io.with_stdout(_) { run returned _ }
  claim before io.write_stdout(_) { run returned _ }
  claim never uses Stdout except [io.with_stdout, io.write_stdout, cli.read, cli.report]

  // Once an index has been saved, nothing can make the build look as if it had failed.
  claim if saving.save returned _ { result == 0 }

  command = cli.read<Command>("fragrance") catch e { return cli.report(e) }
  output = run(command) catch e {
    return match e {
      Refusal(refusal) => complain(1, "the index is refused: {refusal}")
      Mistake(mistake) => complain(2, "{mistake}")
      NoSuchFormula(missing) => complain(
        2,
        "there's no formula {missing.formula}: the index has {missing.formula_count}, numbered from 1",
      )
      saving.LateFailure(failure) => complain(3, "{failure}")
      backup.Moved(moved) => complain(
        3,
        "\"{moved.path}\" no longer leads where it did when the build began, so the index is as it was",
      )
      io.Error(failure) => complain(3, "{failure}")
    }
  }

  if command is :build(_, _) {
    print_summary(output)
    return 0
  }

  io.with_stdout(print => print(output)) catch e {
    return complain(3, "the output is incomplete: {e}")
  }

  0
}
