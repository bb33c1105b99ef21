// Whole reports on saving up in a reserve.

import server/scenarios { CommandResult }
import ./park { Park, Tables }

const tables = Tables {
  types: """
    type,due_at,critical_at
    playground,45,30
    path,40,20
    bench,30,never
    """,
  conditions: """
    type,up_to,decline,cost
    playground,100,5,600
    playground,45,8,750
    playground,30,10,1000
    path,100,4,70
    path,40,6,80
    path,20,8,130
    bench,100,5,100
    """,
}

// The same park, but with a `promised` column that has no yes in it. That mustn't change a report.
fn with_no_promises(park: Park) -> Park {
  var assets = ""
  for at, line in park.assets.lines() {
    cell = if at == 0 { "promised" } else if at % 2 == 1 { "no" } else { "" }
    assets.add("{line},{cell}\n")
  }

  Park { ..park, assets }
}

test "a playground that costs more than any budget is saved up for" with scenarios {
  park = Park {
    tables,
    assets: """
      id,name,type,quantity,condition
      PG1,Elm Street,playground,1,28
      BE1,Bandstand,bench,1,25
      """,
    budgets: "year,budget\n2027,400\n2028,400\n2029,400",
  }

  expected = """
    == 2027 ==
    Status             Asset  Type        Condition  Due since      Cost  Name
    UNFUNDED SAFETY    PG1    playground         28       2027  1,000.00  Elm Street
    deferred (saving)  BE1    bench              25       2027    100.00  Bandstand

    Spent 0.00 of 400.00 on 0 renewals. Backlog: 1,100.00 for 2 assets.
    Reserve: 0.00 brought in, 400.00 carried out, 0.00 lapsed.
    Safety work in 2028 will be 200.00 short.
    WARNING: 1 safety-critical asset unfunded in 2027.

    == 2028 ==
    Status           Asset  Type        Condition  Due since      Cost  Name
    renewed          BE1    bench              20       2027    100.00  Bandstand
    UNFUNDED SAFETY  PG1    playground         18       2027  1,000.00  Elm Street

    Spent 100.00 of 800.00 on 1 renewal. Backlog: 1,000.00 for 1 asset.
    Reserve: 400.00 brought in, 700.00 carried out, 0.00 lapsed.
    WARNING: 1 safety-critical asset unfunded in 2028.

    == 2029 ==
    Status            Asset  Type        Condition  Due since      Cost  Name
    renewed (safety)  PG1    playground          8       2027  1,000.00  Elm Street

    Spent 1,000.00 of 1,100.00 on 1 renewal. Backlog: 0.00 for 0 assets.
    Reserve: 700.00 brought in, 100.00 carried out, 0.00 lapsed.

    == Summary ==
    Year  Budget  Brought in     Spent  Carried out  Lapsed   Backlog  Renewed  Deferred  Unfunded safety
    2027  400.00        0.00      0.00       400.00    0.00  1,100.00        0         2                1
    2028  400.00      400.00    100.00       700.00    0.00  1,000.00        1         1                1
    2029  400.00      700.00  1,000.00       100.00    0.00      0.00        1         0                0

    == WARNING: safety-critical work that goes unfunded ==
    Asset  Type        Unfunded in  Outcome          Name
    PG1    playground  2027-2028    renewed in 2029  Elm Street

    """
  expect each(park, with_no_promises(park)).run("--inflation 0 --reserve 0")
    == CommandResult { stdout: expected }
}

test "without a reserve, that playground is never renewed" with scenarios {
  park = Park {
    tables,
    assets: """
      id,name,type,quantity,condition
      PG1,Elm Street,playground,1,28
      BE1,Bandstand,bench,1,25
      """,
    budgets: "year,budget\n2027,400\n2028,400\n2029,400",
  }

  expected = """
    == 2027 ==
    Status           Asset  Type        Condition  Due since      Cost  Name
    renewed          BE1    bench              25       2027    100.00  Bandstand
    UNFUNDED SAFETY  PG1    playground         28       2027  1,000.00  Elm Street

    Spent 100.00 of 400.00 on 1 renewal. Backlog: 1,000.00 for 1 asset.
    WARNING: 1 safety-critical asset unfunded in 2027.

    == 2028 ==
    Status           Asset  Type        Condition  Due since      Cost  Name
    UNFUNDED SAFETY  PG1    playground         18       2027  1,000.00  Elm Street

    Spent 0.00 of 400.00 on 0 renewals. Backlog: 1,000.00 for 1 asset.
    WARNING: 1 safety-critical asset unfunded in 2028.

    == 2029 ==
    Status           Asset  Type        Condition  Due since      Cost  Name
    UNFUNDED SAFETY  PG1    playground          8       2027  1,000.00  Elm Street

    Spent 0.00 of 400.00 on 0 renewals. Backlog: 1,000.00 for 1 asset.
    WARNING: 1 safety-critical asset unfunded in 2029.

    == Summary ==
    Year  Budget   Spent  Unspent   Backlog  Renewed  Deferred  Unfunded safety
    2027  400.00  100.00   300.00  1,000.00        1         1                1
    2028  400.00    0.00   400.00  1,000.00        0         1                1
    2029  400.00    0.00   400.00  1,000.00        0         1                1

    == WARNING: safety-critical work that goes unfunded ==
    Asset  Type        Unfunded in  Outcome                         Name
    PG1    playground  2027-2029    STILL UNFUNDED, needs 1,000.00  Elm Street

    """
  expect each(park, with_no_promises(park)).run("--inflation 0")
    == CommandResult { stdout: expected }
}

test "routine work leaves enough for what will be a danger next year, at next year's price"
    with scenarios {
  park = Park {
    tables,
    assets: """
      id,name,type,quantity,condition
      PG1,Elm Street,playground,1,36
      BE1,Bandstand,bench,3,10
      BE2,Pond,bench,2,20
      BE3,Gate,bench,1,25
      """,
    budgets: "year,budget\n2027,500\n2028,700",
  }

  expected = """
    == 2027 ==
    Status             Asset  Type        Condition  Due since    Cost  Name
    renewed            BE2    bench              20       2027  200.00  Pond
    deferred           PG1    playground         36       2027  750.00  Elm Street
    deferred (saving)  BE1    bench              10       2027  300.00  Bandstand
    deferred (saving)  BE3    bench              25       2027  100.00  Gate

    Spent 200.00 of 600.00 on 1 renewal. Backlog: 1,150.00 for 3 assets.
    Reserve: 100.00 brought in, 400.00 carried out, 0.00 lapsed.

    == 2028 ==
    Status            Asset  Type        Condition  Due since      Cost  Name
    renewed (safety)  PG1    playground         28       2027  1,100.00  Elm Street
    deferred          BE1    bench               5       2027    330.00  Bandstand
    deferred          BE3    bench              20       2027    110.00  Gate

    Spent 1,100.00 of 1,100.00 on 1 renewal. Backlog: 440.00 for 2 assets.
    Reserve: 400.00 brought in, 0.00 carried out, 0.00 lapsed.

    == Summary ==
    Year  Budget  Brought in     Spent  Carried out  Lapsed   Backlog  Renewed  Deferred  Unfunded safety
    2027  500.00      100.00    200.00       400.00    0.00  1,150.00        1         3                0
    2028  700.00      400.00  1,100.00         0.00    0.00    440.00        1         2                0

    No safety-critical work goes unfunded.

    """
  expect each(park, with_no_promises(park)).run("--inflation 10 --reserve 100")
    == CommandResult { stdout: expected }
}

test "a path that spares next year more than it costs goes ahead" with scenarios {
  park = Park {
    tables,
    assets: """
      id,name,type,quantity,condition
      PG1,Elm Street,playground,2,36
      PA1,Lakeside,path,2,24
      PA2,Rose walk,path,1,38
      BE1,Bandstand,bench,7,10
      """,
    budgets: "year,budget\n2027,600\n2028,1000",
  }

  expected = """
    == 2027 ==
    Status             Asset  Type        Condition  Due since      Cost  Name
    renewed            PA1    path               24       2027    160.00  Lakeside
    deferred           PG1    playground         36       2027  1,500.00  Elm Street
    deferred           BE1    bench              10       2027    700.00  Bandstand
    deferred (saving)  PA2    path               38       2027     80.00  Rose walk

    Spent 160.00 of 600.00 on 1 renewal. Backlog: 2,280.00 for 3 assets.
    Reserve: 0.00 brought in, 440.00 carried out, 0.00 lapsed.
    Safety work in 2028 will be 560.00 short.

    == 2028 ==
    Status           Asset  Type        Condition  Due since      Cost  Name
    renewed          BE1    bench               5       2027    700.00  Bandstand
    renewed          PA2    path               32       2027     80.00  Rose walk
    UNFUNDED SAFETY  PG1    playground         28       2027  2,000.00  Elm Street

    Spent 780.00 of 1,440.00 on 2 renewals. Backlog: 2,000.00 for 1 asset.
    Reserve: 440.00 brought in, 660.00 carried out, 0.00 lapsed.
    WARNING: 1 safety-critical asset unfunded in 2028.

    == Summary ==
    Year    Budget  Brought in   Spent  Carried out  Lapsed   Backlog  Renewed  Deferred  Unfunded safety
    2027    600.00        0.00  160.00       440.00    0.00  2,280.00        1         3                0
    2028  1,000.00      440.00  780.00       660.00    0.00  2,000.00        2         1                1

    == WARNING: safety-critical work that goes unfunded ==
    Asset  Type        Unfunded in  Outcome                         Name
    PG1    playground  2028         STILL UNFUNDED, needs 2,000.00  Elm Street

    """
  expect each(park, with_no_promises(park)).run("--inflation 0 --reserve 0")
    == CommandResult { stdout: expected }
}

test "routine work may use what the cap would let lapse" with scenarios {
  park = Park {
    tables,
    assets: """
      id,name,type,quantity,condition
      PG1,Elm Street,playground,1,28
      BE1,Bandstand,bench,2,10
      BE2,Pond,bench,1,20
      """,
    budgets: "year,budget\n2027,400\n2028,300\n2029,300",
  }

  expected = """
    == 2027 ==
    Status             Asset  Type        Condition  Due since      Cost  Name
    renewed            BE2    bench              20       2027    100.00  Pond
    UNFUNDED SAFETY    PG1    playground         28       2027  1,000.00  Elm Street
    deferred (saving)  BE1    bench              10       2027    200.00  Bandstand

    Spent 100.00 of 450.50 on 1 renewal. Backlog: 1,200.00 for 2 assets.
    Reserve: 50.50 brought in, 300.00 carried out, 50.50 lapsed.
    Safety work in 2028 will be 400.00 short.
    WARNING: 1 safety-critical asset unfunded in 2027.

    == 2028 ==
    Status           Asset  Type        Condition  Due since      Cost  Name
    renewed          BE1    bench               5       2027    200.00  Bandstand
    UNFUNDED SAFETY  PG1    playground         18       2027  1,000.00  Elm Street

    Spent 200.00 of 600.00 on 1 renewal. Backlog: 1,000.00 for 1 asset.
    Reserve: 300.00 brought in, 300.00 carried out, 100.00 lapsed.
    Safety work in 2029 will be 400.00 short.
    WARNING: 1 safety-critical asset unfunded in 2028.

    == 2029 ==
    Status           Asset  Type        Condition  Due since      Cost  Name
    UNFUNDED SAFETY  PG1    playground          8       2027  1,000.00  Elm Street

    Spent 0.00 of 600.00 on 0 renewals. Backlog: 1,000.00 for 1 asset.
    Reserve: 300.00 brought in, 300.00 carried out, 300.00 lapsed.
    WARNING: 1 safety-critical asset unfunded in 2029.

    == Summary ==
    Year  Budget  Brought in   Spent  Carried out  Lapsed   Backlog  Renewed  Deferred  Unfunded safety
    2027  400.00       50.50  100.00       300.00   50.50  1,200.00        1         2                1
    2028  300.00      300.00  200.00       300.00  100.00  1,000.00        1         1                1
    2029  300.00      300.00    0.00       300.00  300.00  1,000.00        0         1                1

    == WARNING: safety-critical work that goes unfunded ==
    Asset  Type        Unfunded in  Outcome                         Name
    PG1    playground  2027-2029    STILL UNFUNDED, needs 1,000.00  Elm Street

    """
  expect each(park, with_no_promises(park)).run("--inflation 0 --reserve 50.50 --reserve-cap 300")
    == CommandResult { stdout: expected }
}

test "there's no shortfall if next year's budget and the reserve cover its safety work"
    with scenarios {
  park = Park {
    tables,
    assets: """
      id,name,type,quantity,condition
      PG1,Elm Street,playground,1,28
      PA1,Lakeside,path,2,15
      BE1,Bandstand,bench,1,33
      """,
    budgets: "year,budget\n2027,400\n2028,1000\n2029,0",
  }

  expected = """
    == 2027 ==
    Status            Asset  Type        Condition  Due since      Cost  Name
    renewed (safety)  PA1    path               15       2027    260.00  Lakeside
    UNFUNDED SAFETY   PG1    playground         28       2027  1,000.00  Elm Street

    Spent 260.00 of 400.00 on 1 renewal. Backlog: 1,000.00 for 1 asset.
    Reserve: 0.00 brought in, 140.00 carried out, 0.00 lapsed.
    WARNING: 1 safety-critical asset unfunded in 2027.

    == 2028 ==
    Status            Asset  Type        Condition  Due since      Cost  Name
    renewed (safety)  PG1    playground         18       2027  1,035.00  Elm Street
    renewed           BE1    bench              28       2028    103.50  Bandstand

    Spent 1,138.50 of 1,140.00 on 2 renewals. Backlog: 0.00 for 0 assets.
    Reserve: 140.00 brought in, 1.50 carried out, 0.00 lapsed.

    == 2029 ==
    Nothing is due.

    Spent 0.00 of 1.50 on 0 renewals. Backlog: 0.00 for 0 assets.
    Reserve: 1.50 brought in, 1.50 carried out, 0.00 lapsed.

    == Summary ==
    Year    Budget  Brought in     Spent  Carried out  Lapsed   Backlog  Renewed  Deferred  Unfunded safety
    2027    400.00        0.00    260.00       140.00    0.00  1,000.00        1         1                1
    2028  1,000.00      140.00  1,138.50         1.50    0.00      0.00        2         0                0
    2029      0.00        1.50      0.00         1.50    0.00      0.00        0         0                0

    == WARNING: safety-critical work that goes unfunded ==
    Asset  Type        Unfunded in  Outcome          Name
    PG1    playground  2027         renewed in 2028  Elm Street

    """
  expect each(park, with_no_promises(park)).run("--inflation 3.5 --reserve 0")
    == CommandResult { stdout: expected }
}
