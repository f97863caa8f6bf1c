// Runs the real main on a simulated machine, for main.tests and the other tests in this folder.
import server/scenarios { CommandResult, run_command }
import ../main

// Runs a command on the store in db, which has to succeed, and returns what it printed.
pub fn output(command: Str, input: Str = "") -> Text {
  outcome = run_command("db {command}", input: input)
  expect (outcome.exit_code, outcome.stderr) == (0, "")
  outcome.stdout
}

pub fn refusal(message: Str) -> CommandResult {
  CommandResult { exit_code: 1, stderr: "movegraph: {message}\n" }
}

pub fn imported(csv: Str) -> Text { output("import -", csv) }

fn cases_csv(rows: Str) -> Text { "property,since,until\n{rows}\n" }

pub fn run_outbreak(arguments: Str, cases: Str) -> CommandResult {
  run_command("db outbreak {arguments}", input: cases_csv(cases))
}

pub fn outbreak_output(arguments: Str, cases: Str) -> Text {
  output("outbreak {arguments}", cases_csv(cases))
}

pub fn on_new_machine(scene: fn()) { scenarios.run(main.main, autostart: false, scene) }

// Runs `scene` on a machine with a new store in db, after the `setup` commands.
pub fn with_store(setup: [Text], scene: fn()) {
  on_new_machine(() => {
    _ = output("init")
    for command in setup { _ = output(command) }
    scene()
  })
}
