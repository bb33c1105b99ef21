// These tests run the real main on a simulated machine.
import random
import unicode
import server/scenarios { CommandResult, run_command, write_file }
import ./assets { AssetType, Band, Condition, Decline, Measure, Threshold }
import ./forecast { Budgets }
import ./money { Amount, Money }
import ./prices { Percent }

const files = "--assets assets.csv --budgets budgets.csv --types types.csv --conditions wear.csv"

fn with_tool(scene: fn()) {
  inputs: [(Str, [u8])] = [
    ("assets.csv", "id,type,quantity,condition\nP1,path,10,30\n"),
    ("budgets.csv", "year,budget\n2027,400\n2028,1000\n"),
    ("types.csv", "type,due_at,critical_at\npath,40,20\n"),
    ("wear.csv", "type,up_to,decline,cost\npath,100,10,50\npath,20,10,80\n"),
  ]
  scenarios.run(main, autostart: false, files: inputs, scene)
}

fn refusal(message: Str) -> CommandResult {
  CommandResult { exit_code: 1, stderr: "renewals: {message}\n" }
}

test "a deferred path is renewed the next year, as safety work" with scenarios {
  expected = """
    == 2027 ==
    Status    Asset  Type  Condition  Due since    Cost  Name
    deferred  P1     path         30       2027  500.00

    Spent 0.00 of 400.00 on 0 renewals. Backlog: 500.00 for 1 asset.

    == 2028 ==
    Status            Asset  Type  Condition  Due since    Cost  Name
    renewed (safety)  P1     path         20       2027  820.00

    Spent 820.00 of 1,000.00 on 1 renewal. Backlog: 0.00 for 0 assets.

    == Summary ==
    Year    Budget   Spent  Unspent  Backlog  Renewed  Deferred  Unfunded safety
    2027    400.00    0.00   400.00   500.00        0         1                0
    2028  1,000.00  820.00   180.00     0.00        1         0                0

    No safety-critical work goes unfunded.

    """
  with_tool(() => {
    expect run_command("{files} --inflation 2.5") == CommandResult { stdout: expected }
  })
}

test "unfunded safety work is a finding, and not a failure" with scenarios {
  with_tool(() => {
    outcome = run_command("{files} --inflation 30")
    expect outcome.exit_code == 0
    expect outcome.stdout.ends_with("P1     path  2028         STILL UNFUNDED, needs 1,040.00\n")
  })
}

// Writes a park whose playgrounds cost 600 until they're a danger, and then 1,500. Its benches cost
// 100, and are never a danger.
fn write_small_park(assets: [Str], budgets: [Str], last_headings: Str = "promised") {
  write_file("types.csv", "type,due_at,critical_at\nplayground,45,30\nbench,45,never\n")
  write_file(
    "wear.csv",
    "type,up_to,decline,cost\nplayground,100,10,600\nplayground,30,10,1500\nbench,100,5,100\n",
  )
  write_file("assets.csv", "id,name,type,quantity,condition,{last_headings}\n{assets.join("\n")}\n")
  write_file("budgets.csv", "year,budget\n{budgets.join("\n")}\n")
}

test "with a cap, benches can't take the money that would prevent a danger" with scenarios {
  expected = """
    == 2027 ==
    Status    Asset  Type        Condition  Due since    Cost  Name
    renewed   P1     playground         35       2027  600.00  Elm
    deferred  B1     bench              20       2027  500.00  Bandstand

    Spent 600.00 of 1,000.00 on 1 renewal. Backlog: 500.00 for 1 asset.
    Reserve: 0.00 brought in, 400.00 carried out, 0.00 lapsed.

    == 2028 ==
    Status    Asset  Type   Condition  Due since    Cost  Name
    deferred  B1     bench         15       2027  500.00  Bandstand

    Spent 0.00 of 400.00 on 0 renewals. Backlog: 500.00 for 1 asset.
    Reserve: 400.00 brought in, 400.00 carried out, 0.00 lapsed.

    == Summary ==
    Year    Budget  Brought in   Spent  Carried out  Lapsed  Backlog  Renewed  Deferred  Unfunded safety
    2027  1,000.00        0.00  600.00       400.00    0.00   500.00        1         1                0
    2028      0.00      400.00    0.00       400.00    0.00   500.00        0         1                0

    No safety-critical work goes unfunded.

    """
  assets: [Str] = ["B1,Bandstand,bench,5,20,yes", "P1,Elm,playground,1,35,no"]
  with_tool(() => {
    write_small_park(assets, ["2027,1000", "2028,0"], "compromised")
    expect run_command("{files} --inflation 0 --reserve 0 --reserve-cap 500")
      == CommandResult { stdout: expected }
  })
}

test "with a reserve, a promise doesn't lose its renewal to an unpromised bench" with scenarios {
  expected = """
    == 2027 ==
    Status    Asset  Type        Condition  Due since    Cost  Name
    renewed   P1     playground         35       2027  600.00  Elm
    renewed   B1     bench              40       2027  100.00  Memorial
    deferred  B2     bench              44       2027  100.00  Pond

    Spent 700.00 of 700.00 on 2 renewals. Backlog: 100.00 for 1 asset.
    Reserve: 0.00 brought in, 0.00 carried out, 0.00 lapsed.

    == 2028 ==
    Status    Asset  Type   Condition  Due since    Cost  Name
    deferred  B2     bench         39       2027  100.00  Pond

    Spent 0.00 of 0.00 on 0 renewals. Backlog: 100.00 for 1 asset.
    Reserve: 0.00 brought in, 0.00 carried out, 0.00 lapsed.

    == Summary ==
    Year  Budget  Brought in   Spent  Carried out  Lapsed  Backlog  Renewed  Deferred  Unfunded safety
    2027  700.00        0.00  700.00         0.00    0.00   100.00        2         1                0
    2028    0.00        0.00    0.00         0.00    0.00   100.00        0         1                0

    No safety-critical work goes unfunded.

    """
  assets: [Str] = ["B1,Memorial,bench,1,40,yes", "B2,Pond,bench,1,44,", "P1,Elm,playground,1,35,"]
  with_tool(() => {
    write_small_park(assets, ["2027,700", "2028,0"])
    expect run_command("{files} --inflation 0 --reserve 0") == CommandResult { stdout: expected }
  })
}

test "a year isn't tight if next year's budget just covers its safety work" with scenarios {
  expected = """
    == 2027 ==
    Status    Asset  Type        Condition  Due since    Cost  Name
    renewed   B1     bench              40       2027  500.00  Memorial
    deferred  P1     playground         35       2027  600.00  Elm

    Spent 500.00 of 1,000.00 on 1 renewal. Backlog: 600.00 for 1 asset.
    Reserve: 0.00 brought in, 500.00 carried out, 0.00 lapsed.

    == 2028 ==
    Status            Asset  Type        Condition  Due since      Cost  Name
    renewed (safety)  P1     playground         25       2027  1,500.00  Elm

    Spent 1,500.00 of 2,000.00 on 1 renewal. Backlog: 0.00 for 0 assets.
    Reserve: 500.00 brought in, 500.00 carried out, 0.00 lapsed.

    == Summary ==
    Year    Budget  Brought in     Spent  Carried out  Lapsed  Backlog  Renewed  Deferred  Unfunded safety
    2027  1,000.00        0.00    500.00       500.00    0.00   600.00        1         1                0
    2028  1,500.00      500.00  1,500.00       500.00    0.00     0.00        1         0                0

    No safety-critical work goes unfunded.

    """
  assets: [Str] = ["B1,Memorial,bench,5,40,yes", "P1,Elm,playground,1,35,"]
  with_tool(() => {
    write_small_park(assets, ["2027,1000", "2028,1500"])
    expect run_command("{files} --inflation 0 --reserve 0 --reserve-cap 500")
      == CommandResult { stdout: expected }
  })
}

test "in a tight year, safety comes first, then preventive jobs, then the rest" with scenarios {
  expected = """
    == 2027 ==
    Status            Asset  Type        Condition  Due since      Cost  Name
    renewed (safety)  P3     playground         30       2027  1,500.00  Mill Lane
    renewed           P2     playground         40       2027    600.00  Riverside
    renewed           B1     bench              10       2027    100.00  Memorial, 6" plaque
    deferred          P1     playground         32       2027    600.00  Elm
    deferred          P4     playground         41       2027    600.00  Hill

    Spent 2,200.00 of 2,200.00 on 3 renewals. Backlog: 1,200.00 for 2 assets.
    Reserve: 0.00 brought in, 0.00 carried out, 0.00 lapsed.

    == 2028 ==
    Status            Asset  Type        Condition  Due since      Cost  Name
    renewed (safety)  P1     playground         22       2027  1,500.00  Elm
    deferred          P4     playground         31       2027    600.00  Hill

    Spent 1,500.00 of 2,000.00 on 1 renewal. Backlog: 600.00 for 1 asset.
    Reserve: 0.00 brought in, 500.00 carried out, 0.00 lapsed.

    == Summary ==
    Year    Budget  Brought in     Spent  Carried out  Lapsed   Backlog  Renewed  Deferred  Unfunded safety
    2027  2,200.00        0.00  2,200.00         0.00    0.00  1,200.00        3         2                0
    2028  2,000.00        0.00  1,500.00       500.00    0.00    600.00        1         1                0

    No safety-critical work goes unfunded.

    """
  assets: [Str] = [
    `B1,"Memorial, 6"" plaque",bench,1,10,yes,Council`,
    "P1,Elm,playground,1,32,,",
    "P2,Riverside,playground,1,40,yes,Council",
    "P3,Mill Lane,playground,1,30,,",
    "P4,Hill,playground,1,41,,",
  ]
  with_tool(() => {
    write_small_park(assets, ["2027,2200", "2028,2000"], "promised,Promised by")
    expect run_command("{files} --inflation 0 --reserve 0") == CommandResult { stdout: expected }
  })
}

// A good park, with sizes that a real one could have, in hundredths.
type Cents = Int where 0 <= it <= 1_000_000_000
type Hundredths = Int where 1 <= it <= 1_000_000
type Rate = Int where -999_999 <= it <= 1_000_000
type TypeNumber = Int where 0 <= it < 3

data SampleType {
  thresholds: (Threshold, Threshold?),
  newest: (Decline, Cents),
  older: List<(Condition, Decline, Cents)>,
}

data SampleAsset {
  name: Text,
  kind: TypeNumber,
  quantity: Hundredths,
  condition: Condition,
  is_promised: Bool,
}

fn SampleType.real(self, name: Str) -> AssetType {
  var bands: List<Band> = [
    Band { up_to: 100, decline: @newest.0, unit_cost: Amount.units(@newest.1) },
  ]
  for (up_to, decline, cost) in @older {
    if bands.any(band => band.up_to == up_to) { continue }
    bands.push(Band { up_to, decline, unit_cost: Amount.units(cost) })
  }

  (due_at, critical_at) = @thresholds
  AssetType { name, due_at, critical_at: critical_at.map(limit => min(limit, due_at)), bands }
}

// No cell may hold a line break, so the name is put on one line.
fn SampleAsset.good_name(self) -> Text { unicode.trim(@name).replace("\n", " ").replace("\r", " ") }

fn in_any_case(text: Str, edit rng: random.Rng) -> Text {
  if rng.below(2) == 0 { text.upper_ascii() } else { text }
}

// Writes the file as a person might keep it: its rows and columns in any order, with a column of
// notes, blank rows, stray spaces and either line ending.
fn write_untidily(file: Str, header: Str, take rows: List<List<Text>>, edit rng: random.Rng) {
  var names = List<Text>()
  for name in header.split(',') { names.push(in_any_case(name, edit rng)) }
  var columns = List.filled_by(names.size + 1, at => at)
  rng.shuffle(edit columns)
  rng.shuffle(edit rows)
  rows.insert(0, names)

  var text = ""
  for row in rows {
    ending = ["\n", "\r\n"][rng.below(2)]
    text.add(["", "", ending[..], "  \n", ",,\n"][rng.below(5)])
    var cells = List<Text>()
    for at in columns {
      cell = (row.get(at) else "a note, perhaps").pad_start(rng.below(8))
      needs_quotes = cell.bytes.any(byte => byte is '"' | ',')
      cells.push(if needs_quotes { "\"{cell.replace("\"", "\"\"")}\"" } else { cell })
    }

    text.add(cells.join(",") + ending)
  }

  write_file(file, text)
}

fn write_park(kinds: [AssetType], assets: [Asset], budgets: Budgets, edit rng: random.Rng) {
  var type_rows = List<List<Text>>(), band_rows = List<List<Text>>()
  for kind in kinds {
    critical_at = if kind.critical_at is some(limit) {
      limit.text()
    } else {
      in_any_case("never", edit rng)
    }

    type_rows.push([kind.name, kind.due_at.text(), critical_at])
    for band in kind.bands {
      name = in_any_case(kind.name, edit rng)
      band_rows.push([name, band.up_to.text(), band.decline.text(), band.unit_cost.text()])
    }
  }

  var asset_rows = List<List<Text>>(), budget_rows = List<List<Text>>()
  for asset in assets {
    kind = in_any_case(asset.kind.name, edit rng)
    quantity = asset.quantity.text().without_trailing_zeros()
    promised =
      in_any_case(if asset.is_promised { "yes" } else { ["no", ""][rng.below(2)] }, edit rng)
    asset_rows.push([asset.id, asset.name, kind, quantity, asset.condition.text(), promised])
  }

  var asset_header = "id,name,type,quantity,condition"
  if assets.any(asset => asset.is_promised) or rng.below(2) == 0 {
    asset_header.add(",promised")
  } else {
    for edit row in asset_rows { _ = row.pop() }
  }

  for elapsed, amount in budgets.amounts {
    budget_rows.push(["{budgets.first_year + elapsed}", amount.text()])
  }

  write_untidily("types.csv", "type,due_at,critical_at", type_rows, edit rng)
  write_untidily("wear.csv", "type,up_to,decline,cost", band_rows, edit rng)
  write_untidily("assets.csv", asset_header, asset_rows, edit rng)
  write_untidily("budgets.csv", "year,budget", budget_rows, edit rng)
}

test "a good park is accepted, and its report doesn't depend on how its files are laid out" (
  sample_types: [SampleType; 3],
  sample_assets: List<SampleAsset>,
  amounts: [Cents; 4],
  rate: Rate,
  seed: u64,
) with scenarios {
  kinds = List.filled_by(3, at => sample_types[at].real(["path", "bench", "play area"][at]))

  // Each asset has a twin, so that there are ties for the ids to break. As text, A10 is before A2.
  var assets = List<Asset>()
  for sample in sample_assets + sample_assets {
    assets.push(Asset {
      id: "A{assets.size}",
      name: sample.good_name(),
      kind: Frozen.of(kinds[sample.kind]),
      quantity: Measure.units(sample.quantity),
      condition: sample.condition,
      is_promised: sample.is_promised,
    })
  }

  assets.sort_by(asset => asset.id[..])
  budgets = Budgets { first_year: 2027, amounts: amounts.map(cents => Money.units(cents)) }
  inflation = Percent.units(rate)
  years = forecast(assets, budgets, inflation)
  expected =
    years.map(year => report.year_section(assets, year)).join("") + report.summary(assets, years)

  var rng = random.new(seed)
  with_tool(() => {
    write_park(kinds, assets, budgets, edit rng)
    outcome = run_command("{files} --inflation {inflation}")
    if assets.is_empty() {
      expect outcome == refusal("assets.csv: the inventory has no assets")
    } else {
      expect outcome == CommandResult { stdout: expected }
    }
  })
}
