// faulttree [FILE] [--max-size N] [--max-work STEPS] [--rank N] [--failed NAME]
import cli
import io
import scan
import system
import ./analysis { Request, WrongOption }
import ./job
import ./notation { Mistake }
import ./parser
import ./ranking
import ./search { MaxSize }

// Finds the smallest combinations of faults that cause a fault tree's outcome, and outlines the
// tree. With no FILE, it reads standard input.
data Options {
  file: cli.File?,
  max_size: MaxSize = 3,        // the most faults in a combination
  max_work: Size = 10_000_000,  // how many steps of work to allow
  rank: ranking.Count?,         // show probabilities, and the top N combinations and faults
  failed: List<cli.AnyText>,    // show what's left once this one fault has happened
}

Options is cli.Cli {
  file as "FILE",
  max_size as "-s --max-size N",
  max_work as "-w --max-work STEPS",
  rank as "-r --rank N",
  failed as "-f --failed NAME"
}

// A size limit is the user's own choice of question, so reaching it isn't a failure.
table Exit     | code: u8 {
  done         | 0
  mistake      | 1
  unreadable   | 2
  wrong_option | 2
  out_of_work  | 3
  output_lost  | 4
}

const byte_order_mark = "\u{feff}"

fn print_report(text: Str, options: Options) -> Exit {
  document = parser.parse(text)
  request = Request {
    max_size: options.max_size,
    max_work: options.max_work,
    rank: options.rank,
    failed: options.failed.map(name => name.text()),
  }

  var exit = Exit.done
  io.with_stdout(add => {
    work = job.run(document, request, line => add("{line}\n"))
    if work is :ran_out { exit = :out_of_work }
  })

  exit
}

fn complain(exit: Exit, message: Str) -> u8 {
  io.report(exit.code, "faulttree: {system.unquoted_line(message)}")
}

// cli says that any List can be repeated, but `failed` is only one so that a repeat can be refused.
fn print_help(lines: [LogLine]) -> u8 {
  for line in lines { Console.print("{line}".trim_suffix(" (can be repeated)")) }
  Exit.done.code
}

fn main() -> u8 {
  options = cli.read<Options>("faulttree", prints_help: false) catch e {
    return if e.reason is :help { print_help(e.help) } else { cli.report(e) }
  }

  source = options.file?.text() else "standard input"
  bytes = io.reader_or_stdin(options.file?.path()).read_all() catch e {
    return complain(:unreadable, "{e}")
  }

  whole = bytes.utf8() else return complain(:unreadable, "{source}: the text isn't UTF-8")
  text = whole.trim_prefix(byte_order_mark)
  exit = print_report(text, options) catch failure {
    return match failure {
      Mistake(mistake) => {
        position = scan.position(text, mistake.at)
        complain(:mistake, "{source}:{position.line}:{position.column}: {mistake.message}")
      }
      WrongOption(wrong) => complain(:wrong_option, wrong.message)
      io.Error(e) => complain(:output_lost, "the report is incomplete: {e.text()}")
    }
  }

  exit.code
}
