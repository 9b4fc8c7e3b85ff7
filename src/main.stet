// Reads the laboratory's file, and prints the report on its wafers.
import cli
import io
import system
import ./expansion
import ./notebook { Notebook }
import ./report
import ./results { Results }

// Finds the fair comparisons among test wafers, and the settings that always changed together.
data Options {
  file: cli.FileOrDash?,  // the settings, recipes, wafers and results (default: standard input)
}

Options is cli.Cli { file as "FILE" }

const some_left_out: u8 = 1
const bad_input: u8 = 2
const output_lost: u8 = 3

fn complain(exit_code: u8, message: Str) -> u8 {
  io.report(exit_code, "confounds: {system.unquoted_line(message)}")
}

fn main() -> u8 {
  options = cli.read<Options>("confounds") catch e { return cli.report(e) }
  input = io.reader_or_stdin(options.file?.path()).read_all() catch e {
    return complain(bad_input, "{e}")
  }

  notebook = Notebook.parse(input) catch bad {
    return complain(bad_input, "line {bad.line}: {bad.mistake.message()}")
  }

  if notebook.settings.is_empty() {
    return complain(bad_input, "expected at least one line such as \"setting temp: 200 .. 450 C\"")
  }

  experiment = expansion.expand(notebook)
  results = Results(notebook, experiment.wafers)
  io.write_stdout(report.write(experiment, results)) catch e {
    return complain(output_lost, "the output is incomplete: {e}")
  }

  is_whole = experiment.wafers_left_out.is_empty() and experiment.recipes_left_out.is_empty()
  if is_whole and results.left_out.is_empty() { 0 } else { some_left_out }
}
