// The command: reads the two files, marks the text and prints the report.
import cli
import io
import system
import ./key { looks_like_key, read_key }
import ./report { mark_against_key, mark_dictation }
import ./scoring { Amount, Penalties }

// Marks the dictation in TEXT (or - for standard input) against ANSWERS, a file with one accepted
// answer on each line. Punctuation doesn't count, and capitals count only with --capital. Accents
// are handled for Latin letters, and other scripts are left out.
data Options {
  text: cli.FileOrDash,  // what the learner wrote
  answers: cli.File,     // the accepted answers
  key: Bool,             // ANSWERS is one passage, with choices such as {clé|clef}
  spelling: Amount = 1,  // penalty for a misspelled word
  accent: Amount = 0.5,  // penalty for a word with wrong or missing accents
  capital: Amount?,      // penalty for a word with wrong capitals (not marked by default)
  omitted: Amount = 1,   // penalty for an omitted word
  extra: Amount = 1,     // penalty for an extra word
  order: Amount = 0.5,   // penalty for a word that's out of order
  out_of: Amount = 20,   // full marks
}

Options is cli.Cli { text as "TEXT", answers as "ANSWERS" }

fn Options.penalties(self) -> Penalties {
  Penalties {
    spelling: @spelling,
    accent: @accent,
    capital: @capital,
    omitted: @omitted,
    extra: @extra,
    order: @order,
  }
}

type Unreadable { message: Text }

// Text in another encoding is refused, since a wrong guess at it would cost the learner points.
fn read_text(path: Path?) -> Text {
  text = (if path is some(file) {
    io.read_text(file)
  } else {
    io.read_stdin().into_text()
  }) catch e {
    fail Unreadable { message: "{e}" }
  }

  text else fail Unreadable { message: "standard input: it isn't UTF-8 text" }
}

fn refuse(message: Str) -> u8 { io.report(2, "dictation: {system.unquoted_line(message)}") }

fn main() -> u8 {
  // What's printed is the report on the two files and the options that the command line gives.
  claim before io.write_stdout(printed) {
    any cli.read<Options>(_, _, _, _, _) returned options {
      any read_text(answers_path) returned answers {
        any read_text(text_path) returned text {
          answers_path == options.answers.path()
            and text_path == options.text.path()
            and if options.key {
              any read_key(key_file) returned key {
                key_file == answers
                  and printed
                    == mark_against_key(text, key, options.penalties(), options.out_of).bytes
              }
            } else {
              mark_dictation(text, answers, options.penalties(), options.out_of) is some(report)
                and printed == report.bytes
            }
        }
      }
    }
  }

  options = cli.read<Options>("dictation") catch e { return cli.report(e) }
  answers = read_text(options.answers.path()) catch e { return refuse(e.message) }
  if not options.key and looks_like_key(answers) {
    io.print_error("dictation: the answers seem to have choices. If they're a key, add --key")
  }

  key = (if options.key { some(read_key(answers)) } else { none }) catch fault {
    return refuse(fault.message())
  }

  text = read_text(options.text.path()) catch e { return refuse(e.message) }
  report = if key is some(choices) {
    mark_against_key(text, choices, options.penalties(), options.out_of)
  } else {
    mark_dictation(text, answers, options.penalties(), options.out_of)
      else return refuse("the file of accepted answers has no words in it")
  }

  io.write_stdout(report) catch e {
    return io.report(3, "dictation: the report is incomplete: {e}")
  }

  0
}
