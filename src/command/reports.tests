// Whole reports on parks with no reserve.

import server/scenarios { CommandResult }
import ./park { Park, Tables }

const tables = Tables {
  types: """
    type,due_at,critical_at
    playground,45,30
    path,40,20
    bench,45,never
    """,
  conditions: """
    type,up_to,decline,cost
    playground,100,10,600
    playground,30,10,1500
    path,100,10,50
    path,20,10,80
    bench,100,5,50
    """,
}

const one_path = Park {
  tables,
  assets: "id,type,quantity,condition\nP1,path,10,30\n",
  budgets: "year,budget\n2027,400\n2028,1000\n",
}

test "a deferred path is renewed the next year, as safety work" with scenarios {
  expected = """
    == 2027 ==
    Status    Asset  Type  Condition  Due since    Cost  Name
    deferred  P1     path         30       2027  500.00

    Spent 0.00 of 400.00 on 0 renewals. Backlog: 500.00 for 1 asset.

    == 2028 ==
    Status            Asset  Type  Condition  Due since    Cost  Name
    renewed (safety)  P1     path         20       2027  820.00

    Spent 820.00 of 1,000.00 on 1 renewal. Backlog: 0.00 for 0 assets.

    == Summary ==
    Year    Budget   Spent  Unspent  Backlog  Renewed  Deferred  Unfunded safety
    2027    400.00    0.00   400.00   500.00        0         1                0
    2028  1,000.00  820.00   180.00     0.00        1         0                0

    No safety-critical work goes unfunded.

    """
  expect one_path.run("--inflation 2.5") == CommandResult { stdout: expected }
}

test "unfunded safety work is a finding, and not a failure" with scenarios {
  outcome = one_path.run("--inflation 30")
  expect outcome.exit_code == 0
  expect outcome.stdout.ends_with("P1     path  2028         STILL UNFUNDED, needs 1,040.00\n")
}

test "an asset is due at its threshold and not above it, and each price is rounded once"
    with scenarios {
  conditions = """
    type,up_to,decline,cost
    playground,100,10,600
    bench,100,5,50
    path,100,2.25,70
    path,40,10,10.01
    """
  park = Park {
    tables: Tables { ..tables, conditions },
    assets: """
      id,name,type,quantity,condition
      PA1,Lakeside,path,0.5,40
      PA2,Rose walk,path,1000,40.01
      """,
    budgets: "year,budget\n2027,0\n2028,0\n2029,11000",
  }

  expected = """
    == 2027 ==
    Status    Asset  Type  Condition  Due since  Cost  Name
    deferred  PA1    path         40       2027  5.01  Lakeside

    Spent 0.00 of 0.00 on 0 renewals. Backlog: 5.01 for 1 asset.

    == 2028 ==
    Status    Asset  Type  Condition  Due since       Cost  Name
    deferred  PA1    path         30       2027       5.18  Lakeside
    deferred  PA2    path      37.76       2028  10,360.35  Rose walk

    Spent 0.00 of 0.00 on 0 renewals. Backlog: 10,365.53 for 2 assets.

    == 2029 ==
    Status            Asset  Type  Condition  Due since       Cost  Name
    renewed (safety)  PA1    path         20       2027       5.36  Lakeside
    renewed           PA2    path      27.76       2028  10,722.96  Rose walk

    Spent 10,728.32 of 11,000.00 on 2 renewals. Backlog: 0.00 for 0 assets.

    == Summary ==
    Year     Budget      Spent  Unspent    Backlog  Renewed  Deferred  Unfunded safety
    2027       0.00       0.00     0.00       5.01        0         1                0
    2028       0.00       0.00     0.00  10,365.53        0         2                0
    2029  11,000.00  10,728.32   271.68       0.00        2         0                0

    No safety-critical work goes unfunded.

    """
  expect park.run("--inflation 3.5") == CommandResult { stdout: expected }
}

test "ties go to the longest wait, then the lowest cost, then the id as text" with scenarios {
  conditions = """
    type,up_to,decline,cost
    playground,100,10,600
    playground,30,10,1500
    path,100,10,100
    path,20,10,90
    bench,100,50,50
    """
  park = Park {
    tables: Tables { ..tables, conditions },
    assets: """
      id,name,type,quantity,condition
      A2,Pond,bench,1,0
      A10,Gate,bench,1,0
      A1,Hill,bench,2,0
      A3,Lawn,bench,0.5,50
      """,
    budgets: "year,budget\n2027,50\n2028,45",
  }

  expected = """
    == 2027 ==
    Status    Asset  Type   Condition  Due since    Cost  Name
    renewed   A10    bench          0       2027   50.00  Gate
    deferred  A2     bench          0       2027   50.00  Pond
    deferred  A1     bench          0       2027  100.00  Hill

    Spent 50.00 of 50.00 on 1 renewal. Backlog: 150.00 for 2 assets.

    == 2028 ==
    Status    Asset  Type   Condition  Due since   Cost  Name
    renewed   A2     bench          0       2027  45.00  Pond
    deferred  A1     bench          0       2027  90.00  Hill
    deferred  A3     bench          0       2028  22.50  Lawn

    Spent 45.00 of 45.00 on 1 renewal. Backlog: 112.50 for 2 assets.

    == Summary ==
    Year  Budget  Spent  Unspent  Backlog  Renewed  Deferred  Unfunded safety
    2027   50.00  50.00     0.00   150.00        1         2                0
    2028   45.00  45.00     0.00   112.50        1         2                0

    No safety-critical work goes unfunded.

    """
  expect park.run("--inflation -10") == CommandResult { stdout: expected }
}

test "an asset that's left unsafe twice is listed twice" with scenarios {
  conditions = """
    type,up_to,decline,cost
    playground,100,35,600
    playground,30,10,1500
    path,100,10,100
    path,20,10,90
    bench,100,5,50
    """
  park = Park {
    tables: Tables { ..tables, conditions },
    assets: """
      id,name,type,quantity,condition
      P1,Elm,playground,1,5
      """,
    budgets: "year,budget\n2027,0\n2028,1500\n2029,0\n2030,0",
  }

  expected = """
    == 2027 ==
    Status           Asset  Type        Condition  Due since      Cost  Name
    UNFUNDED SAFETY  P1     playground          5       2027  1,500.00  Elm

    Spent 0.00 of 0.00 on 0 renewals. Backlog: 1,500.00 for 1 asset.
    WARNING: 1 safety-critical asset unfunded in 2027.

    == 2028 ==
    Status            Asset  Type        Condition  Due since      Cost  Name
    renewed (safety)  P1     playground          0       2027  1,500.00  Elm

    Spent 1,500.00 of 1,500.00 on 1 renewal. Backlog: 0.00 for 0 assets.

    == 2029 ==
    Nothing is due.

    Spent 0.00 of 0.00 on 0 renewals. Backlog: 0.00 for 0 assets.

    == 2030 ==
    Status           Asset  Type        Condition  Due since      Cost  Name
    UNFUNDED SAFETY  P1     playground         30       2030  1,500.00  Elm

    Spent 0.00 of 0.00 on 0 renewals. Backlog: 1,500.00 for 1 asset.
    WARNING: 1 safety-critical asset unfunded in 2030.

    == Summary ==
    Year    Budget     Spent  Unspent   Backlog  Renewed  Deferred  Unfunded safety
    2027      0.00      0.00     0.00  1,500.00        0         1                1
    2028  1,500.00  1,500.00     0.00      0.00        1         0                0
    2029      0.00      0.00     0.00      0.00        0         0                0
    2030      0.00      0.00     0.00  1,500.00        0         1                1

    == WARNING: safety-critical work that goes unfunded ==
    Asset  Type        Unfunded in  Outcome                         Name
    P1     playground  2027         renewed in 2028                 Elm
    P1     playground  2030         STILL UNFUNDED, needs 1,500.00  Elm

    """
  expect park.run("--inflation 0") == CommandResult { stdout: expected }
}

test "a spreadsheet's export is forecast as it is" with scenarios {
  park = Park {
    tables: Tables { ..tables, types: tables.types.replace("never", "Never") },
    assets: "\u{feff} Condition ,Notes,TYPE,Quantity,ID\r\n,,,,\r\n"
      + "30,\"Rusty, loose\",PLAYGROUND,1, P1 \r\n\r\n45,,Bench,2,B1",
    budgets: "\nBudget,Year\n100,2028\n  \n1500.00,2027\n",
  }

  expected = """
    == 2027 ==
    Status            Asset  Type        Condition  Due since      Cost  Name
    renewed (safety)  P1     playground         30       2027  1,500.00
    deferred          B1     bench              45       2027    100.00

    Spent 1,500.00 of 1,500.00 on 1 renewal. Backlog: 100.00 for 1 asset.

    == 2028 ==
    Status   Asset  Type   Condition  Due since    Cost  Name
    renewed  B1     bench         40       2027  100.00

    Spent 100.00 of 100.00 on 1 renewal. Backlog: 0.00 for 0 assets.

    == Summary ==
    Year    Budget     Spent  Unspent  Backlog  Renewed  Deferred  Unfunded safety
    2027  1,500.00  1,500.00     0.00   100.00        1         1                0
    2028    100.00    100.00     0.00     0.00        1         0                0

    No safety-critical work goes unfunded.

    """
  expect park.run("--inflation 0") == CommandResult { stdout: expected }
}

test "safety comes before a bench that's worse, cheaper and promised" with scenarios {
  park = Park {
    tables,
    assets: """
      id,name,type,quantity,condition,promised
      B1,Memorial,bench,1,10,yes
      P1,Elm,playground,1,30,no
      """,
    budgets: "year,budget\n2027,1500",
  }

  expected = """
    == 2027 ==
    Status            Asset  Type        Condition  Due since      Cost  Name
    renewed (safety)  P1     playground         30       2027  1,500.00  Elm
    deferred          B1     bench              10       2027     50.00  Memorial

    Spent 1,500.00 of 1,500.00 on 1 renewal. Backlog: 50.00 for 1 asset.

    == Summary ==
    Year    Budget     Spent  Unspent  Backlog  Renewed  Deferred  Unfunded safety
    2027  1,500.00  1,500.00     0.00    50.00        1         1                0

    No safety-critical work goes unfunded.

    """
  expect park.run("--inflation 0") == CommandResult { stdout: expected }
}
