import ./samples { bench, playground }

const type_rows = "playground,40,25\nbench,30,Never"
const condition_rows = """
  playground,25,12,1500
  Bench,100,35,100
  playground,100,5,800
  playground,40,10,1000
  """

fn thresholds(rows: Str) -> Map<Text, Thresholds> {
  read_thresholds("type,due_at,critical_at\n{rows}")
}

fn types(rows: Str) -> Map<Text, Frozen<AssetType>> {
  read_conditions("type,up_to,decline,cost\n{rows}", thresholds(type_rows))
}

fn inventory(rows: Str) -> List<Asset> {
  read_assets("id,type,quantity,condition\n{rows}", types(condition_rows))
}

fn budgets(rows: Str) -> Budgets { read_budgets("year,budget\n{rows}") }

test "assets get their types, and are put in order of id" {
  expect inventory("P1,PLAYGROUND,1,0\nB1,bench,2.5,99.75") == [
    Asset { id: "B1", name: "", kind: Frozen.of(bench()), quantity: 2.5, condition: 99.75 },
    Asset { id: "P1", name: "", kind: Frozen.of(playground()), quantity: 1, condition: 0 },
  ]
}

test "an inventory with no assets is refused" {
  expect inventory(each("", "\n", ",,,", " \r\n\"\",\n")) fails Mistake {
    line: none,
    message: "the inventory has no assets",
  }
}

test "an asset may have a name" {
  text = "id,name,type,quantity,condition\nB1,By the pond,bench,1,100"
  expect read_assets(text, types(condition_rows))[0].name == "By the pond"
}

fn is_promised(cell: Str) -> Bool {
  text = "id,type,quantity,condition,Promised\nB1,bench,1,100,{cell}"
  read_assets(text, types(condition_rows))[0].is_promised
}

test "an asset is promised only if its cell says yes" {
  expect ["yes", "YES", " Yes ", "\u{a0}yEs\t"].all(is_promised)
  expect not ["no", "NO", " No ", "", "  "].any(is_promised)
  expect not inventory("B1,bench,1,100")[0].is_promised
}

test "any other word for a promise is refused" {
  cell = each("Maybe", "y", "n", "true", "1", "0", "y es", "yes please", "none", "-")
  expect is_promised(cell) fails Mistake {
    line: 2,
    message: "promised must be yes, no or blank, not \"{cell}\"",
  }
}

type Column = Int where 0 <= it <= 4

// An inventory of one bench, with this heading and cell put in as one of its columns.
fn with_column(heading: Str, cell: Str, at: Column) -> Text {
  var header: List<Text> = ["id", "type", "quantity", "condition"]
  var row: List<Text> = ["B1", "bench", "1", "100"]
  header.insert(at, "\"{heading.replace("\"", "\"\"")}\"")
  row.insert(at, cell)
  "{header.join(",")}\n{row.join(",")}"
}

test "a yes under a heading that speaks of promises is kept, or else the file is refused" (
  ending: Text,
  at: Column,
) {
  heading = each("promis", " PROMIS {ending}", "\u{a0}Promise{ending}", "Promised{ending}")
  assets = read_assets(with_column(heading, "yes", at), types(condition_rows)) catch _ { return }
  expect assets[0].is_promised
}

test "a near miss is named as it's written, with the header's line" {
  text = "\n" + with_column(" PROMISED by ", each("yes", ""), each(0..5))
  expect read_assets(text, types(condition_rows)) fails Mistake {
    line: 2,
    message: `the column "PROMISED by" must be called promised`,
  }
}

test "a near miss beside the true column is ignored, and so is any other heading" {
  (headings, cells, is_kept) = each(
    ("Promised by, PROMISED ", "Council,yes", true),
    ("promised,promise", "no,yes", false),
    ("compromised", "yes", false),
    ("promi", "yes", false),
  )
  text = "id,type,quantity,condition,{headings}\nB1,bench,1,100,{cells}"
  expect read_assets(text, types(condition_rows))[0].is_promised == is_kept
}

test "a bad asset is refused" {
  expect inventory("B1,bench,1,50\nb1,bench,1,60") fails Mistake {
    line: 3,
    message: `the id "b1" is already on line 2`,
  }

  expect inventory("G1,gate,1,50") fails Mistake {
    line: 2,
    message: `the type "gate" isn't in the types file`,
  }

  numbers = each("1,100.01", "1,-1", "1,", "1,fair", "1,50.001", "0,50", ",50", "-1,50")
  expect inventory("B1,bench,{numbers}") fails Mistake { line: 2, .. }
}

test "bad thresholds are refused" {
  expect thresholds("path,30,30").size == 1
  expect thresholds("path,30,10\nPath,20,10") fails Mistake { line: 3, .. }
  row = each("path,30,", "path,30,30.01", "path,100,10", "path,never,never", "path,30,-1", ",30,10")
  expect thresholds(row) fails Mistake { line: 2, .. }
}

test "a bad row of conditions is refused" {
  row = each("gate,50,1,1", "bench,100,1,1", "bench,101,1,1", "bench,50,0,1", "bench,50,1,-1")
  expect types("{condition_rows}\n{row}") fails Mistake { line: 6, .. }
}

test "every type's rows have to reach up to new" {
  expect types("playground,100,1,1\n" + each("", "bench,99.99,1,1")) fails Mistake {
    line: none,
    message: `"bench" needs a row whose up_to is 100`,
  }
}

test "budgets may be in any order" {
  expect budgets("2029,0\n2027,10.50\n2028,20")
    == Budgets { first_year: 2027, amounts: [10.50, 20, 0] }
  expect budgets("9999,1").first_year == 9999
}

test "bad budgets are refused" {
  expect budgets("") fails Mistake { line: none, message: "there are no years" }
  expect budgets("2027,1\n2027,2") fails Mistake { line: 3, message: "2027 is listed twice" }
  expect budgets("2027,1\n2029,1") fails Mistake {
    line: none,
    message: "2028 is missing (give 0 for a year with no money)",
  }

  row = each("2027,-1", "2027,", "2027,0.001", `2027,"1,000"`, "2027,1e17", "0,1", "2027/28,1")
  expect budgets(row) fails Mistake { line: 2, .. }
}

test "a point is always the decimal mark" { expect budgets("2027,60.000").amounts == [60] }
