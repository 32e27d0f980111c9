// The command itself: reads the word list, and reports its mistakes or writes the result.
import cli
import io
import ./entries { WordList }
import ./folder
import ./layout
import ./missed
import ./pages { Page }
import ./panels { Panel, WordLimit }
import ./paper { Paper }
import ./svg
import ./words { Word }
import ./workbook

// Draws word families as SVG panels. Each line of FILE, or of standard input, is a word and its
// parts, as in: unhopeful = un- hope -ful. Or it says what a base means, as in: hope: to wish for
data Options {
  file: cli.FileOrDash?,
  out: cli.File?,            // save each panel in this folder, and don't print them as one sheet
  max_words: WordLimit = 8,  // split a family that has more than N words
  paper: Paper?,             // with --out, save pages to print in place of single panels
  practice: Bool,            // with --paper, also save pages for the student to fill in
}
  where paper is none or out is not none, "--paper needs --out",
    not practice or paper is not none, "--practice needs --paper"

Options is cli.Cli {
  file as "FILE", out as "-o --out FOLDER", max_words as "--max-words N", paper as "--paper"
}

const program = "word-panels"

// The ways that a run can fail. Each one holds its messages for the user.
type Failure = bad_list(List<Text>) | read_failed(Text) | write_failed(Text)

fn run(options: Options) {
  input = io.reader_or_stdin(options.file?.path()).read_all() catch e {
    fail Failure.read_failed("{e}")
  }

  WordList { entries: entered, meanings } = entries.parse_list(input) catch e {
    fail Failure.bad_list(e.messages)
  }

  list = entered.map(entry => Word(entry))
  mention_exceptions(list)
  mention_missed_changes(list)
  all_panels = panels.make_panels(list, options.max_words, options.paper, meanings)
  write_panels(all_panels, options) catch e { fail Failure.write_failed("{e}") }
}

fn write_panels(all_panels: [Panel], options: Options) {
  target =
    options.out else return io.with_stdout(add => add(svg.document(all_panels.map(layout.draw))))

  saved = if options.paper is some(sheet) {
    all_pages = pages.paginate(all_panels, sheet)
    mention_shrunk_panels(all_pages, sheet)
    folder.save_workbook(workbook.files(all_pages, sheet, options.practice), target.path())
  } else {
    folder.save_panels(all_panels, target.path())
  }

  io.with_stdout(add => for name in saved.names { add("{name}\n") })

  // It may be an old panel with a mistake in it, but it isn't ours to remove.
  for name in saved.others {
    tell("{name} is also in the folder, and isn't from this list")
  }
}

// A typing mistake looks just like an exception, so each one is pointed out.
fn mention_exceptions(list: [Word]) {
  for word in list {
    if word.has_exception() {
      tell("'{word.spelling}' fits no known pattern, so it's marked as an exception")
    }
  }
}

fn mention_missed_changes(list: [Word]) {
  var told = Set<Text>()
  for word in list {
    usual = missed.usual_spelling(word) else continue
    message = "check '{word.spelling}': the usual pattern gives '{usual}'"
    if told.add(message) { tell(message) }
  }
}

fn mention_shrunk_panels(all_pages: [Page], sheet: Paper) {
  for page in all_pages {
    for place in page.places {
      if place.scale(sheet) < 1.0 {
        tell("'{place.panel.words[0].spelling}' was shrunk to fit the page")
      }
    }
  }
}

fn tell(message: Str) { io.print_error("{program}: {message}") }

fn report_lost_output(reason: Str) -> u8 {
  tell("the output is incomplete: {reason}")
  3
}

// Prints the help, or says what's wrong with the options.
fn print_usage(request: cli.Error) -> u8 {
  exit_code = cli.report(request)

  // This adds nothing, but fails if the help was lost.
  io.with_stdout(_ => {}) catch e { return report_lost_output("{e}") }
  exit_code
}

fn main() -> u8 {
  // All output goes by a call that fails if it's lost, apart from the help, which cli prints.
  claim never uses Console except [io.with_stdout, cli.read, cli.report]

  options = cli.read<Options>(program, prints_help: false) catch e { return print_usage(e) }
  run(options) catch failure {
    match failure {
      :bad_list(mistakes) => {
        for mistake in mistakes { tell(mistake) }
        return 1
      }
      :read_failed(message) => {
        tell(message)
        return 2
      }
      :write_failed(message) => return report_lost_output(message)
    }
  }

  0
}
