// Whole reports on tight years and preventive jobs.

import server/scenarios { CommandResult }
import ./park { Park, Tables }

const tables = Tables {
  types: """
    type,due_at,critical_at
    playground,45,30
    bench,45,never
    """,
  conditions: """
    type,up_to,decline,cost
    playground,100,10,600
    playground,30,10,1500
    bench,100,5,100
    """,
}

test "with a cap, even promised benches can't take the money that would prevent a danger"
    with scenarios {
  promised = each("yes", "no")
  park = Park {
    tables,
    assets: """
      id,name,type,quantity,condition,promised
      B1,Bandstand,bench,5,20,{promised}
      P1,Elm,playground,1,35,no
      """,
    budgets: "year,budget\n2027,1000\n2028,0",
  }

  expected = """
    == 2027 ==
    Status    Asset  Type        Condition  Due since    Cost  Name
    renewed   P1     playground         35       2027  600.00  Elm
    deferred  B1     bench              20       2027  500.00  Bandstand

    Spent 600.00 of 1,000.00 on 1 renewal. Backlog: 500.00 for 1 asset.
    Reserve: 0.00 brought in, 400.00 carried out, 0.00 lapsed.

    == 2028 ==
    Status    Asset  Type   Condition  Due since    Cost  Name
    deferred  B1     bench         15       2027  500.00  Bandstand

    Spent 0.00 of 400.00 on 0 renewals. Backlog: 500.00 for 1 asset.
    Reserve: 400.00 brought in, 400.00 carried out, 0.00 lapsed.

    == Summary ==
    Year    Budget  Brought in   Spent  Carried out  Lapsed  Backlog  Renewed  Deferred  Unfunded safety
    2027  1,000.00        0.00  600.00       400.00    0.00   500.00        1         1                0
    2028      0.00      400.00    0.00       400.00    0.00   500.00        0         1                0

    No safety-critical work goes unfunded.

    """
  expect park.run("--inflation 0 --reserve 0 --reserve-cap 500")
    == CommandResult { stdout: expected }
}

test "with a reserve, a promise doesn't lose its renewal to an unpromised bench" with scenarios {
  park = Park {
    tables,
    assets: """
      id,name,type,quantity,condition,promised
      B1,Memorial,bench,1,40,yes
      B2,Pond,bench,1,44,
      P1,Elm,playground,1,35,
      """,
    budgets: "year,budget\n2027,700\n2028,0",
  }

  expected = """
    == 2027 ==
    Status    Asset  Type        Condition  Due since    Cost  Name
    renewed   P1     playground         35       2027  600.00  Elm
    renewed   B1     bench              40       2027  100.00  Memorial
    deferred  B2     bench              44       2027  100.00  Pond

    Spent 700.00 of 700.00 on 2 renewals. Backlog: 100.00 for 1 asset.
    Reserve: 0.00 brought in, 0.00 carried out, 0.00 lapsed.

    == 2028 ==
    Status    Asset  Type   Condition  Due since    Cost  Name
    deferred  B2     bench         39       2027  100.00  Pond

    Spent 0.00 of 0.00 on 0 renewals. Backlog: 100.00 for 1 asset.
    Reserve: 0.00 brought in, 0.00 carried out, 0.00 lapsed.

    == Summary ==
    Year  Budget  Brought in   Spent  Carried out  Lapsed  Backlog  Renewed  Deferred  Unfunded safety
    2027  700.00        0.00  700.00         0.00    0.00   100.00        2         1                0
    2028    0.00        0.00    0.00         0.00    0.00   100.00        0         1                0

    No safety-critical work goes unfunded.

    """
  expect park.run("--inflation 0 --reserve 0") == CommandResult { stdout: expected }
}

test "a year isn't tight if next year's budget just covers its safety work" with scenarios {
  park = Park {
    tables,
    assets: """
      id,name,type,quantity,condition,promised
      B1,Memorial,bench,5,40,yes
      P1,Elm,playground,1,35,
      """,
    budgets: "year,budget\n2027,1000\n2028,1500",
  }

  expected = """
    == 2027 ==
    Status    Asset  Type        Condition  Due since    Cost  Name
    renewed   B1     bench              40       2027  500.00  Memorial
    deferred  P1     playground         35       2027  600.00  Elm

    Spent 500.00 of 1,000.00 on 1 renewal. Backlog: 600.00 for 1 asset.
    Reserve: 0.00 brought in, 500.00 carried out, 0.00 lapsed.

    == 2028 ==
    Status            Asset  Type        Condition  Due since      Cost  Name
    renewed (safety)  P1     playground         25       2027  1,500.00  Elm

    Spent 1,500.00 of 2,000.00 on 1 renewal. Backlog: 0.00 for 0 assets.
    Reserve: 500.00 brought in, 500.00 carried out, 0.00 lapsed.

    == Summary ==
    Year    Budget  Brought in     Spent  Carried out  Lapsed  Backlog  Renewed  Deferred  Unfunded safety
    2027  1,000.00        0.00    500.00       500.00    0.00   600.00        1         1                0
    2028  1,500.00      500.00  1,500.00       500.00    0.00     0.00        1         0                0

    No safety-critical work goes unfunded.

    """
  expect park.run("--inflation 0 --reserve 0 --reserve-cap 500")
    == CommandResult { stdout: expected }
}

test "in a tight year, safety comes first, then preventive jobs, then the rest" with scenarios {
  park = Park {
    tables,
    assets: """
      id,name,type,quantity,condition,promised,Promised by
      B1,"Memorial, 6"" plaque",bench,1,10,yes,Council
      P1,Elm,playground,1,32,,
      P2,Riverside,playground,1,40,yes,Council
      P3,Mill Lane,playground,1,30,,
      P4,Hill,playground,1,41,,
      """,
    budgets: "year,budget\n2027,2200\n2028,2000",
  }

  expected = """
    == 2027 ==
    Status            Asset  Type        Condition  Due since      Cost  Name
    renewed (safety)  P3     playground         30       2027  1,500.00  Mill Lane
    renewed           P2     playground         40       2027    600.00  Riverside
    renewed           B1     bench              10       2027    100.00  Memorial, 6" plaque
    deferred          P1     playground         32       2027    600.00  Elm
    deferred          P4     playground         41       2027    600.00  Hill

    Spent 2,200.00 of 2,200.00 on 3 renewals. Backlog: 1,200.00 for 2 assets.
    Reserve: 0.00 brought in, 0.00 carried out, 0.00 lapsed.

    == 2028 ==
    Status            Asset  Type        Condition  Due since      Cost  Name
    renewed (safety)  P1     playground         22       2027  1,500.00  Elm
    deferred          P4     playground         31       2027    600.00  Hill

    Spent 1,500.00 of 2,000.00 on 1 renewal. Backlog: 600.00 for 1 asset.
    Reserve: 0.00 brought in, 500.00 carried out, 0.00 lapsed.

    == Summary ==
    Year    Budget  Brought in     Spent  Carried out  Lapsed   Backlog  Renewed  Deferred  Unfunded safety
    2027  2,200.00        0.00  2,200.00         0.00    0.00  1,200.00        3         2                0
    2028  2,000.00        0.00  1,500.00       500.00    0.00    600.00        1         1                0

    No safety-critical work goes unfunded.

    """
  expect park.run("--inflation 0 --reserve 0") == CommandResult { stdout: expected }
}

test "a promised job that's held back gets no second turn, though an unpromised one is renewed"
    with scenarios {
  // Renewing the path for 100 would spare next year only 90.
  types = """
    type,due_at,critical_at
    playground,45,30
    path,40,20
    bench,45,never
    """
  conditions = """
    type,up_to,decline,cost
    playground,100,10,600
    playground,30,10,1500
    path,100,10,100
    path,20,10,90
    bench,100,5,50
    """
  park = Park {
    tables: Tables { types, conditions },
    assets: """
      id,name,type,quantity,condition,promised
      PA1,Lakeside,path,1,30,yes
      P1,Elm,playground,1,35,
      B1,Pond,bench,1,40,
      """,
    budgets: "year,budget\n2027,750\n2028,0",
  }

  expected = """
    == 2027 ==
    Status             Asset  Type        Condition  Due since    Cost  Name
    renewed            P1     playground         35       2027  600.00  Elm
    renewed            B1     bench              40       2027   50.00  Pond
    deferred (saving)  PA1    path               30       2027  100.00  Lakeside

    Spent 650.00 of 750.00 on 2 renewals. Backlog: 100.00 for 1 asset.
    Reserve: 0.00 brought in, 100.00 carried out, 0.00 lapsed.

    == 2028 ==
    Status            Asset  Type  Condition  Due since   Cost  Name
    renewed (safety)  PA1    path         20       2027  90.00  Lakeside

    Spent 90.00 of 100.00 on 1 renewal. Backlog: 0.00 for 0 assets.
    Reserve: 100.00 brought in, 10.00 carried out, 0.00 lapsed.

    == Summary ==
    Year  Budget  Brought in   Spent  Carried out  Lapsed  Backlog  Renewed  Deferred  Unfunded safety
    2027  750.00        0.00  650.00       100.00    0.00   100.00        2         1                0
    2028    0.00      100.00   90.00        10.00    0.00     0.00        1         0                0

    No safety-critical work goes unfunded.

    """
  expect park.run("--inflation 0 --reserve 0") == CommandResult { stdout: expected }
}
