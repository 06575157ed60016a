// Runs the real main on a simulated machine. The other files in this folder use it for examples of
// the command, by subject, and agreement.tests uses it to compare the command with the model.
import server/scenarios { CommandResult, run_command }
import ../main

// Gives the draft to the command on its standard input.
pub fn run(draft: Str, options: Str = "") -> CommandResult { run_with("- {options}", input: draft) }

// Each call gets a new machine, which has just these files.
pub fn run_with(arguments: Str, input: Str = "", files: [(Str, [u8])] = []) -> CommandResult {
  var result = CommandResult {}
  scenarios.run(main.main, autostart: false, files: files, () => {
    result = run_command(arguments, input: input)
  })

  result
}

pub fn failure(exit_code: Int, messages: [Str]) -> CommandResult {
  CommandResult { exit_code, stderr: messages.map(message => "tolerances: {message}\n").join("") }
}

pub fn on_loop(name: Str, from: Str, to: Str) -> Text {
  "dimension {name} is on a loop: something else also joins {from} and {to}"
}

pub fn warning(line: Int, surface: Str) -> Text {
  "tolerances: line {line}: warning: no other line names {surface}\n"
}
