// standardize FILE
//
// Reads a batch file, and prints how to bring the vat to its target ratio of protein to fat.
must only panic explicitly

import cli
import io
import system
import ./batch_file
import ./report

// Works out how much cream to remove, or skim or cream to add, to reach a ratio of protein to fat.
//
// The batch file has a line such as `milk_fat = 3.8` for each of these:
//   milk_weight, skim_on_hand, vat_capacity  (weights)
//   milk_fat, cream_fat, skim_fat  (percentages)
//   milk_protein, cream_protein, skim_protein  (percentages)
//   target_ratio  (protein to fat)
//   unit  (kg, g, lb or oz, and kg if it's left out)
//   fill_weight  (optional: what the vat must weigh, and milk_weight is then the milk on hand)
//   cream_on_hand  (optional: the weight of cream that can be added)
//   scale_step  (optional: the weight of one step of the scale that the cream or skim goes on)
data Options {
  file: cli.FileOrDash,  // the batch file, or - for standard input
}

Options is cli.Cli { file as "FILE" }

const no_plan: u8 = 1
const bad_input: u8 = 2
const output_lost: u8 = 3

// Prints the message on standard error, with any control characters escaped, and returns the code.
fn report_error(exit_code: u8, message: Str) -> u8 {
  io.report(exit_code, "standardize: {system.unquoted_line(message)}")
}

fn main() -> u8 {
  // Unless it's only asked for help, it never gives a verdict on a batch without a report.
  claim cli.read called
  claim if result != 2 {
    after cli.read(_, _, _, _, _) returned _ { report.for_batch returned _ }
  }

  // What's parsed is the whole of what was read, and input that can't be read gets no report.
  claim after io.Reader.read_all(_) returned _ { batch_file.parse called }
  claim before batch_file.parse(text) {
    any io.Reader.read_all(_) returned contents { text == contents.utf8_lossy() }
  }

  claim if io.Reader.read_all failed _ { result == 2 and io.printed() == "".bytes }

  // A batch that's read gets a report, and no other batch does.
  claim after batch_file.parse(_) returned given { report.for_batch(given) called }
  claim before report.for_batch(given) { batch_file.parse returned given }

  // Nobody gets a plan from cream that's leaner than their milk, or skim that's richer.
  claim before report.for_batch(given) { given.skim.fat <= given.milk.fat <= given.cream.fat }

  // Unless output is lost, it prints just that report, and exits with 0 only for a plan.
  claim every report.for_batch(_) returned made {
    result == 3
      or (io.printed() == made.text.bytes and result == if made.is_workable { 0 } else { 1 })
  }

  claim if result == 3 { io.with_stdout failed _ }

  // A file that has a mistake gets no report.
  claim if batch_file.parse failed _ { result == 2 and io.printed() == "".bytes }

  options = cli.read<Options>("standardize") catch e { return cli.report(e) }
  input = io.reader_or_stdin(options.file.path()).read_all() catch e {
    return report_error(bad_input, "{e}")
  }

  // A comment may be in any encoding. A stray byte elsewhere is reported as a mistake on its line.
  batch = batch_file.parse(input.utf8_lossy()) catch mistake {
    return report_error(bad_input, mistake.message())
  }

  answer = report.for_batch(batch)
  io.with_stdout(add => add(answer.text)) catch e {
    return report_error(output_lost, "the output is incomplete: {e.text()}")
  }

  if answer.is_workable { 0 } else { no_plan }
}
