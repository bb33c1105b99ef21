// Whole reports on parks with no reserve.

import server/scenarios { CommandResult }
import ./park { Park, Tables }

const tables = Tables {
  types: """
    type,due_at,critical_at
    playground,45,30
    path,40,20
    bench,45,never
    """,
  conditions: """
    type,up_to,decline,cost
    playground,100,10,600
    playground,30,10,1500
    path,100,10,50
    path,20,10,80
    bench,100,5,50
    """,
}

const one_path = Park {
  tables,
  assets: "id,type,quantity,condition\nP1,path,10,30\n",
  budgets: "year,budget\n2027,400\n2028,1000\n",
}

test "a deferred path is renewed the next year, as safety work" with scenarios {
  expected = """
    == 2027 ==
    Status    Asset  Type  Condition  Due since    Cost  Name
    deferred  P1     path         30       2027  500.00

    Spent 0.00 of 400.00 on 0 renewals. Backlog: 500.00 for 1 asset.

    == 2028 ==
    Status            Asset  Type  Condition  Due since    Cost  Name
    renewed (safety)  P1     path         20       2027  820.00

    Spent 820.00 of 1,000.00 on 1 renewal. Backlog: 0.00 for 0 assets.

    == Summary ==
    Year    Budget   Spent  Unspent  Backlog  Renewed  Deferred  Unfunded safety
    2027    400.00    0.00   400.00   500.00        0         1                0
    2028  1,000.00  820.00   180.00     0.00        1         0                0

    No safety-critical work goes unfunded.

    """
  expect one_path.run("--inflation 2.5") == CommandResult { stdout: expected }
}

test "unfunded safety work is a finding, and not a failure" with scenarios {
  outcome = one_path.run("--inflation 30")
  expect outcome.exit_code == 0
  expect outcome.stdout.ends_with("P1     path  2028         STILL UNFUNDED, needs 1,040.00\n")
}
