// The command: it reads a draft, and prints its report or the reasons that it can't.
import cli
import io
import ./allocation { Allocation }
import ./conflicts { Conflict }
import ./drafts { Stacking }
import ./loops { Loops }
import ./parsing { Mistakes }
import ./refusals { Refusals }
import ./report { report }
import ./statements { is_stated, is_written }
import ./warnings { warnings }

// Shares tolerance among a connector's dimensions at least cost, so that every clearance is kept.
data Options {
  draft: cli.FileOrDash,  // the dimensions, cost curves and clearances, or - for standard input
  stacking: Stacking?,  // overrides the draft's own
  effort: allocation.Effort = 1,  // search up to N times as long for the least cost
  inches: Bool,  // also give the limits in inches, rounded inward to four places
}

Options is cli.Cli { draft as "DRAFT", stacking as "--stacking" }

const refused: u8 = 1
const bad_input: u8 = 2
const lost_output: u8 = 3

fn tell(messages: [Text]) {
  if messages.is_empty() { return }
  io.print_error(messages.map(message => "tolerances: {message}").join("\n"))
}

fn complain(exit_code: u8, messages: [Text]) -> u8 {
  tell(messages)
  exit_code
}

fn read_bytes(path: Path?) -> List<u8> {
  claim before io.reader_or_stdin(opened) { identical(opened, path) }
  claim if succeeds {
    any io.Reader.read_all(_, _) returned bytes { bytes == result }
  }

  io.reader_or_stdin(path).read_all()
}

fn print_report(allocated: Allocation, with_inches: Bool) {
  claim if succeeds { io.printed() == report(allocated, with_inches) }

  io.with_stdout(print => print(report(allocated, with_inches)))
}

fn main() -> u8 {
  // The draft that's allocated is the one in the file that was named. Only an option that was given
  // changes its stacking.
  claim before allocation.allocate(draft, _) {
    any cli.read<Options>(_, _, _, _, _) returned options {
      any read_bytes(path) returned bytes {
        identical(path, options.draft.path())
          and bytes.utf8() is some(text)
          and is_written(parsing.split(text), draft)
          and if options.stacking is some(stacking) {
            draft.stacking == stacking
          } else {
            is_stated(parsing.split(text), draft.stacking)
          }
      }
    }
  }

  // Only that draft's allocation is printed, so a draft that's refused gets no limits at all.
  claim before print_report(printed, _) {
    any allocation.allocate(draft, _) returned allocated {
      identical(printed, allocated) and identical(printed.plan.draft, draft)
    }
  }

  claim before print_report(_, with_inches) {
    any cli.read<Options>(_, _, _, _, _) returned options { with_inches == options.inches }
  }

  claim allocation.allocate.calls.size <= 1 and print_report.calls.size <= 1
  claim never uses Stdout except [print_report, cli.read, cli.report]

  // A draft that's been read is allocated, unless it's empty.
  claim after parsing.read_draft(_) returned draft {
    (draft.dimensions.is_empty() and draft.clearances.is_empty()) or allocation.allocate called
  }

  // A draft that isn't refused gets its report.
  claim after allocation.allocate(_, _) returned _ { print_report called }
  claim cli.report called or (result == 0) == (print_report returned _)
  claim if print_report failed _ { result == lost_output }

  // Warnings come with a report, and never with a refusal.
  claim (warnings called) == (print_report returned _)

  // A refused draft gets a message for each refusal, which begins with the clearance's name.
  claim after allocation.allocate(_, _) failed Refusals(e) {
    any complain(_, messages) returned _ {
      messages.size == e.all.size and every at, refusal in e.all {
        messages[at].starts_with("clearance " + refusal.clearance + " ")
      }
    }
  }

  // The same goes for each dimension that's on a loop.
  claim after allocation.allocate(_, _) failed Loops(e) {
    any complain(_, messages) returned _ {
      messages.size == e.dimensions.size and every at, dimension in e.dimensions {
        messages[at].starts_with("dimension " + dimension.name + " is on a loop")
      }
    }
  }

  // A conflict gets just one.
  claim after allocation.allocate(draft, _) failed Conflict(e) {
    any complain(_, messages) returned _ {
      messages is [message] and message == conflicts.explain(draft, e)
    }
  }

  claim if allocation.allocate failed _ { result == refused }

  options = cli.read<Options>("tolerances") catch e { return cli.report(e) }
  bytes = read_bytes(options.draft.path()) catch e { return complain(bad_input, [e.unquoted()]) }

  text = bytes.utf8() else return complain(bad_input, ["the draft isn't UTF-8 text"])

  var draft = parsing.read_draft(text) catch Mistakes(e) {
    return complain(bad_input, e.all.map(mistake => "line {mistake.line}: {mistake.reason}"))
  }

  if draft.dimensions.is_empty() and draft.clearances.is_empty() {
    return complain(bad_input, ["the draft has no dimensions"])
  }

  if options.stacking is some(stacking) { draft.stacking = stacking }
  allocated = allocation.allocate(draft, options.effort) catch e {
    messages = match e {
      Refusals(bad) => bad.all.map(refusal => "clearance {refusal.clearance} {refusal.reason}")
      Loops(found) => found.dimensions.map(dimension => loops.explain(dimension))
      Conflict(conflict) => [conflicts.explain(draft, conflict)]
    }

    return complain(refused, messages)
  }

  print_report(allocated, options.inches) catch e {
    return complain(lost_output, ["the report is incomplete: {e.text()}"])
  }

  tell(warnings(draft))
  0
}
