// These tests run the real main on a simulated machine.
import server/scenarios { CommandResult, run_command, write_file }

const files = "--assets assets.csv --budgets budgets.csv --types types.csv --conditions wear.csv"

fn with_tool(scene: fn()) {
  inputs: [(Str, [u8])] = [
    ("assets.csv", "id,type,quantity,condition\nP1,path,10,30\n"),
    ("budgets.csv", "year,budget\n2027,400\n2028,1000\n"),
    ("types.csv", "type,due_at,critical_at\npath,40,20\n"),
    ("wear.csv", "type,up_to,decline,cost\npath,100,10,50\npath,20,10,80\n"),
  ]
  scenarios.run(main, autostart: false, files: inputs, scene)
}

fn refusal(message: Str) -> CommandResult {
  CommandResult { exit_code: 1, stderr: "renewals: {message}\n" }
}

test "a deferred path is renewed the next year, as safety work" with scenarios {
  expected = """
    == 2027 ==
    Status    Asset  Type  Condition  Due since    Cost  Name
    deferred  P1     path         30       2027  500.00

    Spent 0.00 of 400.00 on 0 renewals. Backlog: 500.00 for 1 asset.

    == 2028 ==
    Status            Asset  Type  Condition  Due since    Cost  Name
    renewed (safety)  P1     path         20       2027  820.00

    Spent 820.00 of 1,000.00 on 1 renewal. Backlog: 0.00 for 0 assets.

    == Summary ==
    Year    Budget   Spent  Unspent  Backlog  Renewed  Deferred  Unfunded safety
    2027    400.00    0.00   400.00   500.00        0         1                0
    2028  1,000.00  820.00   180.00     0.00        1         0                0

    No safety-critical work goes unfunded.

    """
  with_tool(() => {
    expect run_command("{files} --inflation 2.5") == CommandResult { stdout: expected }
  })
}

test "unfunded safety work is a finding, and not a failure" with scenarios {
  with_tool(() => {
    outcome = run_command("{files} --inflation 30")
    expect outcome.exit_code == 0
    expect outcome.stdout.ends_with("P1     path  2028         STILL UNFUNDED, needs 1,040.00\n")
  })
}

test "prices may fall" with scenarios {
  with_tool(() => {
    expect run_command("{files} --inflation -1").stdout.contains("Spent 792.00 of 1,000.00")
  })
}

test "a bad file is named, and no report is printed" with scenarios {
  command = "{files} --inflation 2"
  with_tool(() => {
    expect run_command(command.replace("wear", "none"))
      == refusal("none.csv: no such file or folder")

    write_file("budgets.csv", "year,budget\n")
    expect run_command(command) == refusal("budgets.csv: there are no years")

    write_file("assets.csv", "id,type,quantity,condition\nG1,gate,1,5\n")
    expect run_command(command)
      == refusal(`assets.csv, line 2: the type "gate" isn't in the types file`)
  })
}

test "costs that outgrow the largest amount are refused" with scenarios {
  with_tool(() => {
    write_file("wear.csv", "type,up_to,decline,cost\npath,100,10,9000000000000000\n")
    expect run_command("{files} --inflation 10")
      == refusal("the costs in 2028 are too large to count")
  })
}

test "a bad command line exits with 2" with scenarios {
  with_tool(() => {
    for inflation in ["", "--inflation lots", "--inflation -100", "--inflation 1.00001"] {
      expect run_command("{files} {inflation}").exit_code == 2
    }

    expect run_command("--help").stdout.contains("--inflation PERCENT")
  })
}
