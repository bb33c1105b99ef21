// The tests in this folder run the real command on a simulated machine, and this is how they give
// it a park. Each file of tests has its tables of wear and prices at the top, and a test that needs
// others gives them itself.

import server/scenarios { CommandResult, run_command }
import ../main

// The text of the types file and of the conditions file.
pub data Tables { types: Text, conditions: Text }

// The text of all four files.
pub data Park { tables: Tables, assets: Text, budgets: Text }

pub const file_options =
  "--assets assets.csv --budgets budgets.csv --types types.csv --conditions conditions.csv"

// Runs the command with just these arguments, in a folder that holds the park's files.
pub fn Park.run_with_arguments(self, arguments: Str) -> CommandResult {
  inputs: [(Str, [u8])] = [
    ("assets.csv", @assets),
    ("budgets.csv", @budgets),
    ("types.csv", @tables.types),
    ("conditions.csv", @tables.conditions),
  ]
  var outcome: CommandResult? = none
  scenarios.run(main.main, autostart: false, files: inputs, () => {
    outcome = run_command(arguments)
  })

  outcome else panic("the scene has run")
}

// Runs the command on the park's files, with these further options.
pub fn Park.run(self, options: Str) -> CommandResult {
  @run_with_arguments("{file_options} {options}")
}

pub fn refusal(message: Str) -> CommandResult {
  CommandResult { exit_code: 1, stderr: "renewals: {message}\n" }
}
