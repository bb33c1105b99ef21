// Files that the command refuses. It exits with 1, says what's wrong, and prints no report.

import server/scenarios { CommandResult }
import ./park { Park, Tables, file_options, refusal }

const tables = Tables {
  types: """
    type,due_at,critical_at
    playground,45,30
    path,40,20
    bench,45,never
    """,
  conditions: """
    type,up_to,decline,cost
    playground,100,10,600
    playground,30,10,1500
    path,100,10,50
    path,20,10,80
    bench,100,5,100
    """,
}

// Each test spoils one thing about this park.
const good = Park {
  tables,
  assets: "id,type,quantity,condition\nP1,path,10,30\n",
  budgets: "year,budget\n2027,400\n2028,1000\n",
}

fn line_break_refusal(file: Str, line: Int) -> CommandResult {
  refusal(
    "{file}, line {line}: a cell holds a line break (remove the stray quote or the line break)"
  )
}

test "a bad file is named, and the inventory is read before the budgets" with scenarios {
  expect good.run_with_arguments(
    "{file_options.replace("conditions.csv", "none.csv")} --inflation 2"
  ) == refusal("none.csv: no such file or folder")

  no_years = Park { ..good, budgets: "year,budget\n" }
  expect no_years.run("--inflation 2") == refusal("budgets.csv: there are no years")

  gate = Park { ..no_years, assets: "id,type,quantity,condition\nG1,gate,1,5\n" }
  expect gate.run("--inflation 2")
    == refusal(`assets.csv, line 2: the type "gate" isn't in the types file`)
}

test "an inventory that has lost its rows gets no all-clear" with scenarios {
  park = Park { ..good, assets: "id,name,type,quantity,condition,promised\n,,,,,\n\n" }
  expect park.run("--inflation 0") == refusal("assets.csv: the inventory has no assets")
}

test "a year that's missing from the budgets is named" with scenarios {
  park = Park { ..good, budgets: "year,budget\n2027,100\n2029,100\n" }
  expect park.run("--inflation 0")
    == refusal("budgets.csv: 2028 is missing (give 0 for a year with no money)")
}

test "an id that's repeated in another case is refused, with both lines" with scenarios {
  assets = """
    id,name,type,quantity,condition
    B1,Pond,bench,1,10
    b1,Gate,bench,1,20
    """
  expect Park { ..good, assets }.run("--inflation 0")
    == refusal(`assets.csv, line 3: the id "b1" is already on line 2`)
}

test "a pair of ditto marks can't hide a dangerous asset" with scenarios {
  assets = """
    id,type,quantity,condition,notes
    P1,path,10,90,by the lake
    P2,path,10,90,"
    P3,path,10,5,"
    """
  expect Park { ..good, assets }.run("--inflation 2") == line_break_refusal("assets.csv", 3)
}

test "ditto marks can't hide an asset whose row leaves off its last cell" with scenarios {
  assets = """
    id,name,type,quantity,condition,promised
    PG-1,Elm Street,playground,1,90,
    PG-2,",playground,1,10
    PG-3,",playground,1,90,yes
    """
  expect Park { ..good, assets }.run("--inflation 0") == line_break_refusal("assets.csv", 3)
}

test "ditto marks can't hide a row of conditions" with scenarios {
  conditions = """
    type,unit,up_to,decline,cost,notes
    playground,each,100,10,600,
    playground,",30,10,1500
    playground,",10,10,2000,
    path,metre,100,10,50,
    bench,each,100,5,100,
    """
  park = Park { ..good, tables: Tables { ..tables, conditions } }
  expect park.run("--inflation 0") == line_break_refusal("conditions.csv", 3)
}

test "each of the files is refused for a line break, even in a column that's ignored"
    with scenarios {
  (heading, note, line) = each(("notes", "\"Approved\nin May\"", 2), ("\"site\nnotes\"", "", 1))
  assets = "id,type,quantity,condition,{heading}\nP1,path,10,30,{note}\n"
  budgets = "year,budget,{heading}\n2027,400,{note}\n"
  types = "type,due_at,critical_at,{heading}\npath,40,20,{note}\n"
  conditions = "type,up_to,decline,cost,{heading}\npath,100,10,50,{note}\n"
  (file, park) = each(
    ("assets.csv", Park { ..good, assets }),
    ("budgets.csv", Park { ..good, budgets }),
    ("types.csv", Park { ..good, tables: Tables { ..tables, types } }),
    ("conditions.csv", Park { ..good, tables: Tables { ..tables, conditions } }),
  )
  expect park.run("--inflation 2") == line_break_refusal(file, line)
}

test "a bad promise is refused, with its file, line and column" with scenarios {
  assets = """
    id,name,type,quantity,condition,promised
    B1,Pond,bench,1,10,yes
    B2,Memorial,bench,1,40,maybe
    """
  expect Park { ..good, assets }.run("--inflation 0")
    == refusal(`assets.csv, line 3: promised must be yes, no or blank, not "maybe"`)
}

test "a near miss in the promised heading doesn't drop every promise" with scenarios {
  heading = each("Promised?", "promise")
  assets = """
    id,name,type,quantity,condition,{heading}
    B1,Pond,bench,1,10,
    B2,Memorial,bench,1,40,yes
    """
  expect Park { ..good, assets }.run("--inflation 0")
    == refusal("assets.csv, line 1: the column \"{heading}\" must be called promised")
}

test "costs that outgrow the largest amount are refused" with scenarios {
  vast = Tables {
    types: "type,due_at,critical_at\npath,40,20\n",
    conditions: "type,up_to,decline,cost\npath,100,10,9000000000000000\n",
  }

  expect Park { ..good, tables: vast }.run("--inflation 10")
    == refusal("the costs in 2028 are too large to count")
}

test "funds that outgrow the largest amount are refused" with scenarios {
  expect good.run("--inflation 0 --reserve 92233720368547358.07")
    == refusal("the funds in 2028 are too large to count")
}
