// frame [MODEL] [--json] [--divisions N] [--deflections] [--only NAME]...
//
// Analyzes the frame in a JSON model file with the library in frame/, and prints the results.
import cli
import io
import json
import system
import ./choice { first_unknown, narrowed }
import ./frame/analysis { Outcome, analyze }
import ./frame/mistakes { InvalidModel }
import ./frame/model { Model }
import ./frame/response { Inaccurate }
import ./json_report { json_report }
import ./text_report { text_report }

// Each division is a line for every member, so this only stops a slip from filling the memory.
type Divisions = Int where 1 <= it <= 1000

// Finds the movements and forces in a plane frame, or explains how it's free to move.
data Options {
  file: cli.FileOrDash?,     // the model, in JSON. Without it, standard input is read
  as_json: Bool,             // print JSON in place of tables
  divisions: Divisions = 1,  // also list the forces where each member is cut into N equal parts
  with_deflections: Bool,    // also list the movements along each member
  only: List<cli.AnyText>,   // print just this case or combination, and any check that fails
}

Options is cli.Cli {
  file as "MODEL", as_json as "--json", divisions as "--divisions N"
  with_deflections as "--deflections", only as "--only NAME"
}

table Exit    | code: u8 {
  solved      | 0
  unstable    | 1
  bad_input   | 2
  inaccurate  | 3
  output_lost | 4
  over_limit  | 5
}

type Unreadable { message: Text }

fn read_model(file: cli.FileOrDash?) -> Model {
  source = io.reader_or_stdin(file?.path()).read_all()

  // A misspelled field is an error, since skipping it could drop a load.
  json.decode_strict<Model>(source) catch e {
    // The error's own text is meant for a log, and leaves that field's name out.
    place = if e.path.is_empty() { "the model" } else { e.path }
    fail Unreadable { message: "{place}: {e.reason}" }
  }
}

fn report_of(outcome: Outcome, options: Options) -> Text {
  if options.as_json {
    json_report(outcome, options.divisions, options.with_deflections)
  } else {
    text_report(outcome, options.divisions, options.with_deflections)
  }
}

// Prints the message on standard error, with any control characters escaped.
fn complain(exit: Exit, message: Str) -> u8 {
  io.report(exit.code, "frame: {system.unquoted_line(message)}")
}

fn main() -> u8 {
  // Another program can trust the exit code: lost output never looks like an answer.
  claim not io.with_stdout failed _ or result == 4

  // It goes by all of the model's checks, whatever is printed.
  claim not io.with_stdout returned _
    or if last analyze returned :solved(results) {
      result == if results.spans.all(span => span.passes()) { 0 } else { 5 }
    } else {
      result == 1
    }

  // What's narrowed is the analysis itself, and what's left of it is reported.
  claim before narrowed(given, _) { last analyze returned found and identical(given, found) }
  claim before report_of(given, _) { last narrowed returned kept and identical(given, kept) }

  options = cli.read<Options>("frame") catch e { return cli.report(e) }
  model = read_model(options.file) catch e {
    return match e {
      io.Error(error) => complain(:bad_input, "{error}")
      Unreadable(error) => complain(:bad_input, error.message)
    }
  }

  chosen = options.only.map(name => name.text())
  if first_unknown(chosen, model) is some(name) {
    return complain(:bad_input, "--only: there's no case or combination named \"{name}\"")
  }

  whole = analyze(model) catch e {
    return match e {
      InvalidModel(invalid) => complain(:bad_input, "{invalid}")
      Inaccurate(inaccurate) => complain(:inaccurate, "{inaccurate}")
    }
  }

  outcome = narrowed(whole, chosen)
  report = report_of(outcome, options) catch e { return complain(:inaccurate, "{e}") }
  io.with_stdout(printer => printer(report)) catch e {
    return complain(:output_lost, "the output is incomplete: {e}")
  }

  :solved(results) = outcome else return Exit.unstable.code
  if results.spans.all(span => span.passes()) { Exit.solved.code } else { Exit.over_limit.code }
}
