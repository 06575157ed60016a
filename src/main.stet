// The command: it reads a draft, and prints its report or the reasons that it can't.
import cli
import io
import ./allocation
import ./drafts { Stacking }
import ./parsing { Mistakes }
import ./refusals { Refusals }
import ./report { report }

// Shares tolerance among a connector's dimensions at least cost, so that every clearance is kept.
data Options {
  draft: cli.FileOrDash,  // the dimensions, cost curves and clearances, or - for standard input
  stacking: Stacking?,  // overrides the draft's own
  effort: allocation.Effort = 1,  // search up to N times as long for the least cost
}

Options is cli.Cli { draft as "DRAFT", stacking as "--stacking" }

const refused: u8 = 1
const bad_input: u8 = 2
const lost_output: u8 = 3

fn complain(exit_code: u8, messages: [Text]) -> u8 {
  io.print_error(messages.map(message => "tolerances: {message}").join("\n"))
  exit_code
}

fn main() -> u8 {
  // A draft that's refused gets no limits at all.
  claim before io.with_stdout(_) { allocation.allocate returned _ }
  claim never uses Stdout except [io.with_stdout, cli.read, cli.report]

  options = cli.read<Options>("tolerances") catch e { return cli.report(e) }
  bytes = io.reader_or_stdin(options.draft.path()).read_all() catch e {
    return complain(bad_input, [e.unquoted()])
  }

  text = bytes.utf8() else return complain(bad_input, ["the draft isn't UTF-8 text"])

  var draft = parsing.read_draft(text) catch Mistakes(e) {
    return complain(bad_input, e.all.map(mistake => "line {mistake.line}: {mistake.reason}"))
  }

  if draft.dimensions.is_empty() and draft.clearances.is_empty() {
    return complain(bad_input, ["the draft has no dimensions"])
  }

  if options.stacking is some(stacking) { draft.stacking = stacking }
  allocated = allocation.allocate(draft, options.effort) catch Refusals(e) {
    return complain(refused, e.all.map(refusal => "clearance {refusal.clearance} {refusal.reason}"))
  }

  io.with_stdout(print => print(report(allocated))) catch e {
    return complain(lost_output, ["the report is incomplete: {e.text()}"])
  }

  0
}
