// Generates good parks, lays their files out untidily, and expects that to change nothing.

import random
import unicode
import server/scenarios { CommandResult }
import ../assets { Asset, AssetType, Band, Condition, Decline, Measure, Threshold }
import ../forecast { Budgets, forecast }
import ../money { Amount, Money }
import ../prices { Percent }
import ../report
import ./park { Park, Tables, refusal }

// A good park, with sizes that a real one could have, in hundredths.
type Cents = Int where 0 <= it <= 1_000_000_000
type Hundredths = Int where 1 <= it <= 1_000_000
type Rate = Int where -999_999 <= it <= 1_000_000
type TypeNumber = Int where 0 <= it < 3

data SampleType {
  thresholds: (Threshold, Threshold?),
  newest: (Decline, Cents),
  older: List<(Condition, Decline, Cents)>,
}

data SampleAsset {
  name: Text,
  kind: TypeNumber,
  quantity: Hundredths,
  condition: Condition,
  is_promised: Bool,
}

fn SampleType.real(self, name: Str) -> AssetType {
  var bands: List<Band> = [
    Band { up_to: 100, decline: @newest.0, unit_cost: Amount.units(@newest.1) },
  ]
  for (up_to, decline, cost) in @older {
    if bands.any(band => band.up_to == up_to) { continue }
    bands.push(Band { up_to, decline, unit_cost: Amount.units(cost) })
  }

  (due_at, critical_at) = @thresholds
  AssetType { name, due_at, critical_at: critical_at.map(limit => min(limit, due_at)), bands }
}

// No cell may hold a line break, so the name is put on one line.
fn SampleAsset.good_name(self) -> Text { unicode.trim(@name).replace("\n", " ").replace("\r", " ") }

fn in_any_case(text: Str, edit rng: random.Rng) -> Text {
  if rng.below(2) == 0 { text.upper_ascii() } else { text }
}

// A file as a person might keep it: its rows and columns in any order, with a column of
// notes, blank rows, stray spaces and either line ending.
fn untidy_file(header: Str, take rows: List<List<Text>>, edit rng: random.Rng) -> Text {
  var names = List<Text>()
  for name in header.split(',') { names.push(in_any_case(name, edit rng)) }
  var columns = List.filled_by(names.size + 1, at => at)
  rng.shuffle(edit columns)
  rng.shuffle(edit rows)
  rows.insert(0, names)

  var text = ""
  for row in rows {
    ending = ["\n", "\r\n"][rng.below(2)]
    text.add(["", "", ending[..], "  \n", ",,\n"][rng.below(5)])
    var cells = List<Text>()
    for at in columns {
      cell = (row.get(at) else "a note, perhaps").pad_start(rng.below(8))
      needs_quotes = cell.bytes.any(byte => byte is '"' | ',')
      cells.push(if needs_quotes { "\"{cell.replace("\"", "\"\"")}\"" } else { cell })
    }

    text.add(cells.join(",") + ending)
  }

  text
}

fn untidy_park(
  kinds: [AssetType],
  assets: [Asset],
  budgets: Budgets,
  edit rng: random.Rng,
) -> Park {
  var type_rows = List<List<Text>>(), band_rows = List<List<Text>>()
  for kind in kinds {
    critical_at = if kind.critical_at is some(limit) {
      limit.text()
    } else {
      in_any_case("never", edit rng)
    }

    type_rows.push([kind.name, kind.due_at.text(), critical_at])
    for band in kind.bands {
      name = in_any_case(kind.name, edit rng)
      band_rows.push([name, band.up_to.text(), band.decline.text(), band.unit_cost.text()])
    }
  }

  var asset_rows = List<List<Text>>(), budget_rows = List<List<Text>>()
  for asset in assets {
    kind = in_any_case(asset.kind.name, edit rng)
    quantity = asset.quantity.text().without_trailing_zeros()
    promised =
      in_any_case(if asset.is_promised { "yes" } else { ["no", ""][rng.below(2)] }, edit rng)
    asset_rows.push([asset.id, asset.name, kind, quantity, asset.condition.text(), promised])
  }

  var asset_header = "id,name,type,quantity,condition"
  if assets.any(asset => asset.is_promised) or rng.below(2) == 0 {
    asset_header.add(",promised")
  } else {
    for edit row in asset_rows { _ = row.pop() }
  }

  for elapsed, amount in budgets.amounts {
    budget_rows.push(["{budgets.first_year + elapsed}", amount.text()])
  }

  Park {
    tables: Tables {
      types: untidy_file("type,due_at,critical_at", type_rows, edit rng),
      conditions: untidy_file("type,up_to,decline,cost", band_rows, edit rng),
    },
    assets: untidy_file(asset_header, asset_rows, edit rng),
    budgets: untidy_file("year,budget", budget_rows, edit rng),
  }
}

test "a good park is accepted, and its report doesn't depend on how its files are laid out" (
  sample_types: [SampleType; 3],
  sample_assets: List<SampleAsset>,
  amounts: [Cents; 4],
  rate: Rate,
  seed: u64,
) with scenarios {
  kinds = List.filled_by(3, at => sample_types[at].real(["path", "bench", "play area"][at]))

  // Each asset has a twin, so that there are ties for the ids to break. As text, A10 is before A2.
  var assets = List<Asset>()
  for sample in sample_assets + sample_assets {
    assets.push(Asset {
      id: "A{assets.size}",
      name: sample.good_name(),
      kind: Frozen.of(kinds[sample.kind]),
      quantity: Measure.units(sample.quantity),
      condition: sample.condition,
      is_promised: sample.is_promised,
    })
  }

  assets.sort_by(asset => asset.id[..])
  budgets = Budgets { first_year: 2027, amounts: amounts.map(cents => Money.units(cents)) }
  inflation = Percent.units(rate)
  years = forecast(assets, budgets, inflation)
  expected =
    years.map(year => report.year_section(assets, year)).join("") + report.summary(assets, years)

  var rng = random.new(seed)
  outcome = untidy_park(kinds, assets, budgets, edit rng).run("--inflation {inflation}")
  if assets.is_empty() {
    expect outcome == refusal("assets.csv: the inventory has no assets")
  } else {
    expect outcome == CommandResult { stdout: expected }
  }
}
