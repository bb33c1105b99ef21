// Whole reports on promised renewals.

import server/scenarios { CommandResult }
import ./park { Park, Tables }

const tables = Tables {
  types: """
    type,due_at,critical_at
    bench,40,never
    playground,50,20
    """,
  conditions: """
    type,up_to,decline,cost
    bench,100,10,100
    playground,100,10,500
    """,
}

test "a promised bench goes ahead of one in worse condition" with scenarios {
  park = Park {
    tables,
    assets: """
      id,name,type,quantity,condition,promised
      B1,Pond,bench,1,10,
      B2,Memorial,bench,1,40,yes
      """,
    budgets: "year,budget\n2027,100\n2028,110",
  }

  expected = """
    == 2027 ==
    Status    Asset  Type   Condition  Due since    Cost  Name
    renewed   B2     bench         40       2027  100.00  Memorial
    deferred  B1     bench         10       2027  100.00  Pond

    Spent 100.00 of 100.00 on 1 renewal. Backlog: 100.00 for 1 asset.

    == 2028 ==
    Status   Asset  Type   Condition  Due since    Cost  Name
    renewed  B1     bench          0       2027  110.00  Pond

    Spent 110.00 of 110.00 on 1 renewal. Backlog: 0.00 for 0 assets.

    == Summary ==
    Year  Budget   Spent  Unspent  Backlog  Renewed  Deferred  Unfunded safety
    2027  100.00  100.00     0.00   100.00        1         1                0
    2028  110.00  110.00     0.00     0.00        1         0                0

    No safety-critical work goes unfunded.

    """
  expect park.run("--inflation 10") == CommandResult { stdout: expected }
}

test "promised jobs keep their order among themselves, and so do the others" with scenarios {
  park = Park {
    tables,
    assets: """
      id,name,type,quantity,condition,promised
      B1,Pond,bench,1,5,No
      B2,Gate,bench,2,30, YES 
      B3,Lawn,bench,1,30,yes
      B4,Hill,bench,2,20,Yes
      B5,Wood,bench,1,0,
      """,
    budgets: "year,budget\n2027,300",
  }

  expected = """
    == 2027 ==
    Status    Asset  Type   Condition  Due since    Cost  Name
    renewed   B4     bench         20       2027  200.00  Hill
    renewed   B3     bench         30       2027  100.00  Lawn
    deferred  B2     bench         30       2027  200.00  Gate
    deferred  B5     bench          0       2027  100.00  Wood
    deferred  B1     bench          5       2027  100.00  Pond

    Spent 300.00 of 300.00 on 2 renewals. Backlog: 400.00 for 3 assets.

    == Summary ==
    Year  Budget   Spent  Unspent  Backlog  Renewed  Deferred  Unfunded safety
    2027  300.00  300.00     0.00   400.00        2         3                0

    No safety-critical work goes unfunded.

    """
  expect park.run("--inflation 0") == CommandResult { stdout: expected }
}

test "a promise doesn't make an asset due, and lasts until it is" with scenarios {
  park = Park {
    tables,
    assets: """
      id,name,type,quantity,condition,promised
      B1,Pond,bench,1,20,no
      B2,Memorial,bench,1,50,yes
      B3,Gate,bench,1,30,no
      """,
    budgets: "year,budget\n2027,150\n2028,150",
  }

  expected = """
    == 2027 ==
    Status    Asset  Type   Condition  Due since    Cost  Name
    renewed   B1     bench         20       2027  100.00  Pond
    deferred  B3     bench         30       2027  100.00  Gate

    Spent 100.00 of 150.00 on 1 renewal. Backlog: 100.00 for 1 asset.

    == 2028 ==
    Status    Asset  Type   Condition  Due since    Cost  Name
    renewed   B2     bench         40       2028  100.00  Memorial
    deferred  B3     bench         20       2027  100.00  Gate

    Spent 100.00 of 150.00 on 1 renewal. Backlog: 100.00 for 1 asset.

    == Summary ==
    Year  Budget   Spent  Unspent  Backlog  Renewed  Deferred  Unfunded safety
    2027  150.00  100.00    50.00   100.00        1         1                0
    2028  150.00  100.00    50.00   100.00        1         1                0

    No safety-critical work goes unfunded.

    """
  expect park.run("--inflation 0") == CommandResult { stdout: expected }
}

test "a promised job that doesn't fit is still promised the next year" with scenarios {
  park = Park {
    tables,
    assets: """
      id,name,type,quantity,condition,promised
      B1,Pond,bench,1,10,
      B2,Bandstand,bench,3,40,yes
      B3,Gate,bench,1,20,
      """,
    budgets: "year,budget\n2027,150\n2028,300",
  }

  expected = """
    == 2027 ==
    Status    Asset  Type   Condition  Due since    Cost  Name
    renewed   B1     bench         10       2027  100.00  Pond
    deferred  B2     bench         40       2027  300.00  Bandstand
    deferred  B3     bench         20       2027  100.00  Gate

    Spent 100.00 of 150.00 on 1 renewal. Backlog: 400.00 for 2 assets.

    == 2028 ==
    Status    Asset  Type   Condition  Due since    Cost  Name
    renewed   B2     bench         30       2027  300.00  Bandstand
    deferred  B3     bench         10       2027  100.00  Gate

    Spent 300.00 of 300.00 on 1 renewal. Backlog: 100.00 for 1 asset.

    == Summary ==
    Year  Budget   Spent  Unspent  Backlog  Renewed  Deferred  Unfunded safety
    2027  150.00  100.00    50.00   400.00        1         2                0
    2028  300.00  300.00     0.00   100.00        1         1                0

    No safety-critical work goes unfunded.

    """
  expect park.run("--inflation 0") == CommandResult { stdout: expected }
}

test "a promise counts for nothing after the first renewal" with scenarios {
  // These benches are due again a year after their renewal.
  conditions = """
    type,up_to,decline,cost
    bench,100,60,100
    bench,40,10,100
    playground,100,10,500
    """
  park = Park {
    tables: Tables { ..tables, conditions },
    assets: """
      id,name,type,quantity,condition,promised
      B1,Memorial,bench,1,40,yes
      B2,Pond,bench,1,30,
      """,
    budgets: "year,budget\n2027,100\n2028,100\n2029,100",
  }

  expected = """
    == 2027 ==
    Status    Asset  Type   Condition  Due since    Cost  Name
    renewed   B1     bench         40       2027  100.00  Memorial
    deferred  B2     bench         30       2027  100.00  Pond

    Spent 100.00 of 100.00 on 1 renewal. Backlog: 100.00 for 1 asset.

    == 2028 ==
    Status    Asset  Type   Condition  Due since    Cost  Name
    renewed   B2     bench         20       2027  100.00  Pond
    deferred  B1     bench         40       2028  100.00  Memorial

    Spent 100.00 of 100.00 on 1 renewal. Backlog: 100.00 for 1 asset.

    == 2029 ==
    Status    Asset  Type   Condition  Due since    Cost  Name
    renewed   B1     bench         30       2028  100.00  Memorial
    deferred  B2     bench         40       2029  100.00  Pond

    Spent 100.00 of 100.00 on 1 renewal. Backlog: 100.00 for 1 asset.

    == Summary ==
    Year  Budget   Spent  Unspent  Backlog  Renewed  Deferred  Unfunded safety
    2027  100.00  100.00     0.00   100.00        1         1                0
    2028  100.00  100.00     0.00   100.00        1         1                0
    2029  100.00  100.00     0.00   100.00        1         1                0

    No safety-critical work goes unfunded.

    """
  expect park.run("--inflation 0") == CommandResult { stdout: expected }
}

test "a promise also orders the safety-critical jobs" with scenarios {
  park = Park {
    tables,
    assets: """
      id,name,type,quantity,condition,promised
      P1,Elm Street,playground,1,15,
      P2,Riverside,playground,1,20,yes
      """,
    budgets: "year,budget\n2027,500\n2028,500",
  }

  expected = """
    == 2027 ==
    Status            Asset  Type        Condition  Due since    Cost  Name
    renewed (safety)  P2     playground         20       2027  500.00  Riverside
    UNFUNDED SAFETY   P1     playground         15       2027  500.00  Elm Street

    Spent 500.00 of 500.00 on 1 renewal. Backlog: 500.00 for 1 asset.
    WARNING: 1 safety-critical asset unfunded in 2027.

    == 2028 ==
    Status            Asset  Type        Condition  Due since    Cost  Name
    renewed (safety)  P1     playground          5       2027  500.00  Elm Street

    Spent 500.00 of 500.00 on 1 renewal. Backlog: 0.00 for 0 assets.

    == Summary ==
    Year  Budget   Spent  Unspent  Backlog  Renewed  Deferred  Unfunded safety
    2027  500.00  500.00     0.00   500.00        1         1                1
    2028  500.00  500.00     0.00     0.00        1         0                0

    == WARNING: safety-critical work that goes unfunded ==
    Asset  Type        Unfunded in  Outcome          Name
    P1     playground  2027         renewed in 2028  Elm Street

    """
  expect park.run("--inflation 0") == CommandResult { stdout: expected }
}

test "a promise counts with a reserve too" with scenarios {
  park = Park {
    tables,
    assets: """
      id,name,type,quantity,condition,promised
      B1,Pond,bench,2,10,
      B2,Memorial,bench,2,40,yes
      """,
    budgets: "year,budget\n2027,150\n2028,150",
  }

  expected = """
    == 2027 ==
    Status    Asset  Type   Condition  Due since    Cost  Name
    renewed   B2     bench         40       2027  200.00  Memorial
    deferred  B1     bench         10       2027  200.00  Pond

    Spent 200.00 of 250.00 on 1 renewal. Backlog: 200.00 for 1 asset.
    Reserve: 100.00 brought in, 50.00 carried out, 0.00 lapsed.

    == 2028 ==
    Status   Asset  Type   Condition  Due since    Cost  Name
    renewed  B1     bench          0       2027  200.00  Pond

    Spent 200.00 of 200.00 on 1 renewal. Backlog: 0.00 for 0 assets.
    Reserve: 50.00 brought in, 0.00 carried out, 0.00 lapsed.

    == Summary ==
    Year  Budget  Brought in   Spent  Carried out  Lapsed  Backlog  Renewed  Deferred  Unfunded safety
    2027  150.00      100.00  200.00        50.00    0.00   200.00        1         1                0
    2028  150.00       50.00  200.00         0.00    0.00     0.00        1         0                0

    No safety-critical work goes unfunded.

    """
  expect park.run("--inflation 0 --reserve 100") == CommandResult { stdout: expected }
}

test "a promised bench can't take the money for a dangerous playground" with scenarios {
  park = Park {
    tables,
    assets: """
      id,name,type,quantity,condition,promised
      B1,Memorial,bench,1,40,yes
      P1,Elm Street,playground,1,20,no
      """,
    budgets: "year,budget\n2027,500",
  }

  expected = """
    == 2027 ==
    Status            Asset  Type        Condition  Due since    Cost  Name
    renewed (safety)  P1     playground         20       2027  500.00  Elm Street
    deferred          B1     bench              40       2027  100.00  Memorial

    Spent 500.00 of 500.00 on 1 renewal. Backlog: 100.00 for 1 asset.

    == Summary ==
    Year  Budget   Spent  Unspent  Backlog  Renewed  Deferred  Unfunded safety
    2027  500.00  500.00     0.00   100.00        1         1                0

    No safety-critical work goes unfunded.

    """
  expect park.run("--inflation 0") == CommandResult { stdout: expected }
}

test "a yes under a heading that only has promis inside it is no promise, and no near miss"
    with scenarios {
  park = Park {
    tables,
    assets: """
      id,name,type,quantity,condition,compromised
      B1,Pond,bench,1,10,no
      B2,Gate,bench,1,40,yes
      """,
    budgets: "year,budget\n2027,100",
  }

  expected = """
    == 2027 ==
    Status    Asset  Type   Condition  Due since    Cost  Name
    renewed   B1     bench         10       2027  100.00  Pond
    deferred  B2     bench         40       2027  100.00  Gate

    Spent 100.00 of 100.00 on 1 renewal. Backlog: 100.00 for 1 asset.

    == Summary ==
    Year  Budget   Spent  Unspent  Backlog  Renewed  Deferred  Unfunded safety
    2027  100.00  100.00     0.00   100.00        1         1                0

    No safety-critical work goes unfunded.

    """
  expect park.run("--inflation 0") == CommandResult { stdout: expected }
}
