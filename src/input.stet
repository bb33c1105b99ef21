// Turns the text of the planner's four files into assets and budgets. Names and ids are compared by
// their `name_key`, so that "Bench" is the same as "bench".

import unicode { name_key }
import ./assets {
  Asset, AssetType, Band, Condition, Decline, Measure, Points, Quantity, Threshold, new_condition,
}
import ./forecast { Budgets, CalendarYear }
import ./money { Amount, Money }
import ./sheet { Cells, Mistake, Row, Sheet, written }

// A row of the types file, which is half of an AssetType.
pub type Thresholds { name: Text, due_at: Threshold, critical_at: Threshold? }

fn read_condition(row: Row, column: Str) -> Condition {
  expected = "a number from 0 to 100, with at most 2 decimal places"
  row.parsed(column, expected, cell => Condition.of(try Points.read(cell)))
}

fn read_money(row: Row, column: Str) -> Money {
  expected = "a plain amount such as 1250 or 1250.50, from 0 to about 92 quadrillion"
  row.parsed(column, expected, cell => Money.of(try Amount.read(cell)))
}

fn parse_threshold(cell: Str) -> Threshold? { Threshold.of(try Points.read(cell)) }

fn unknown_type(row: Row, name: Str) -> Mistake {
  row.mistake("the type \"{name}\" isn't in the types file")
}

// Whether the row's type has this key.
spec fn has_type(names: [Text], cells: Cells, type_key: Str) -> Bool {
  name = written(names, cells, "type")
  name_key(name) returns _ and name_key(name) == type_key
}

// Whether the thresholds are just what this row of the types file says.
spec fn are_thresholds_in(thresholds: Thresholds, names: [Text], cells: Cells) -> Bool {
  critical_at = written(names, cells, "critical_at")
  thresholds.name == written(names, cells, "type")
    and Points.read(written(names, cells, "due_at")) == thresholds.due_at
    and match thresholds.critical_at {
      some(limit) => Points.read(critical_at) == limit
      none => name_key(critical_at) returns _ and name_key(critical_at) == "never"
    }
}

// Whether there's one entry for each of the rows, and no other.
spec fn are_types_in(types: Map<Text, Thresholds>, names: [Text], rows: [Cells]) -> Bool {
  types.size == rows.size and every at, entry in types.entry_list() {
    has_type(names, rows[at], entry.key) and are_thresholds_in(entry.value, names, rows[at])
  }
}

const type_columns: [Str] = ["type", "due_at", "critical_at"]

pub fn read_thresholds(text: Str) -> Map<Text, Thresholds> {
  claim if succeeds {
    opened = Sheet.open(text, type_columns)
    are_types_in(result, opened.names, opened.rows_left())
  }

  var types = Map<Text, Thresholds>()
  var sheet = Sheet.open(text, type_columns)
  spec names = sheet.names
  spec rows = sheet.rows_left()
  while sheet.next() {
    invariant sheet.names == names
      and types.size <= rows.size
      and sheet.rows_left() == rows[types.size..]
    invariant are_types_in(types, names, rows[..types.size])

    row = sheet.row()
    name = row.filled_cell("type")
    if types.has(name_key(name)) { fail row.mistake("the type \"{name}\" is listed twice") }

    expected = "a condition from 0 to 99.99"
    due_at = row.parsed("due_at", expected, parse_threshold)

    // A blank isn't taken for "never", since a cell left out by accident would hide a danger.
    critical_at: Threshold? = if name_key(row.cell("critical_at")) == "never" {
      none
    } else {
      row.parsed("critical_at", "{expected} or the word never", parse_threshold)
    }

    if critical_at is some(limit) and limit > due_at {
      fail row.mistake("critical_at is above due_at, but a lower condition is a worse one")
    }

    types[name_key(name)] = Thresholds { name, due_at, critical_at }
  }

  types
}

fn read_band(row: Row) -> Band {
  expected = "a number from 0.01 to 100, with at most 2 decimal places"
  Band {
    up_to: read_condition(row, "up_to"),
    decline: row.parsed("decline", expected, cell => Decline.of(try Points.read(cell))),
    unit_cost: read_money(row, "cost"),
  }
}

// Whether the band is just what this row of the conditions file says.
spec fn is_band_in(band: Band, names: [Text], cells: Cells) -> Bool {
  Points.read(written(names, cells, "up_to")) == band.up_to
    and Points.read(written(names, cells, "decline")) == band.decline
    and Amount.read(written(names, cells, "cost")) == band.unit_cost
}

// Whether there's one band for each of this type's rows, and no other.
spec fn are_bands_in(bands: [Band], type_key: Str, names: [Text], rows: [Cells]) -> Bool {
  own_rows = rows.filter(cells => has_type(names, cells, type_key))
  bands.size == own_rows.size and every at, band in bands { is_band_in(band, names, own_rows[at]) }
}

spec fn is_type_in(
  kind: AssetType,
  thresholds: Thresholds,
  type_key: Str,
  names: [Text],
  rows: [Cells],
) -> Bool {
  kind.name == thresholds.name
    and kind.due_at == thresholds.due_at
    and kind.critical_at == thresholds.critical_at
    and are_bands_in(kind.bands, type_key, names, rows)
}

const condition_columns: [Str] = ["type", "up_to", "decline", "cost"]

// Completes each type with its rows of the conditions file.
pub fn read_conditions(text: Str, types: Map<Text, Thresholds>) -> Map<Text, Frozen<AssetType>> {
  claim if succeeds {
    opened = Sheet.open(text, condition_columns)
    every type_key: Text { result.has(type_key) == types.has(type_key) }
      and every type_key, kind in result {
        is_type_in(kind, types[type_key], type_key, opened.names, opened.rows_left())
      }
  }

  var bands_by_type = Map<Text, List<Band>>()
  var sheet = Sheet.open(text, condition_columns)
  spec names = sheet.names
  spec rows = sheet.rows_left()
  spec var done = 0
  while sheet.next() {
    invariant sheet.names == names and 0 <= done <= rows.size and sheet.rows_left() == rows[done..]
    invariant every type_key: Text {
      are_bands_in(bands_by_type.get(type_key) else [], type_key, names, rows[..done])
    }

    row = sheet.row()
    name = row.filled_cell("type")
    if not types.has(name_key(name)) { fail unknown_type(row, name) }

    band = read_band(row)
    edit bands = bands_by_type.get_or_insert(name_key(name), [])
    if bands.any(other => other.up_to == band.up_to) {
      fail row.mistake("\"{name}\" already has a row with this up_to")
    }

    bands.push(band)
    spec done += 1
  }

  var complete = Map<Text, Frozen<AssetType>>()
  for type_key, thresholds in types {
    invariant every each: Text {
      complete.has(each) == (types.has(each) and not _rest.has(each))
    }

    invariant every each, kind in complete { is_type_in(kind, types[each], each, names, rows) }
    invariant every each: Text {
      complete.has(each) or are_bands_in(bands_by_type.get(each) else [], each, names, rows)
    }

    Thresholds { name, due_at, critical_at } = thresholds
    bands = bands_by_type.swap_remove(type_key) else []
    if not bands.any(band => band.up_to == new_condition) {
      fail Mistake { line: none, message: "\"{name}\" needs a row whose up_to is 100" }
    }

    complete[type_key] = Frozen.of(AssetType { name, due_at, critical_at, bands })
  }

  complete
}

// A blank means no, and so does an inventory without the column.
fn parse_promised(cell: Str) -> Bool? {
  match cell.lower_ascii() {
    "yes" => true
    "no" | "" => false
    else => none
  }
}

// The column is optional, so a near miss in its heading would otherwise drop every promise.
fn check_promised_heading(header: Row) {
  if header.names.any(name => name == "promised") { return }

  if header.names.first_where(name => name.starts_with("promis")) is some(near_miss) {
    fail header.mistake("the column \"{header.cell(near_miss)}\" must be called promised")
  }
}

// Whether the asset is just what this row of the inventory says.
spec fn is_asset_in(
  asset: Asset,
  names: [Text],
  cells: Cells,
  types: Map<Text, Frozen<AssetType>>,
) -> Bool {
  promised = written(names, cells, "promised").lower_ascii()
  asset.id == written(names, cells, "id")
    and asset.name == written(names, cells, "name")
    and name_key(written(names, cells, "type")) returns _
    and types.get(name_key(written(names, cells, "type"))) == asset.kind
    and Measure.read(written(names, cells, "quantity")) == asset.quantity
    and Points.read(written(names, cells, "condition")) == asset.condition
    and if asset.is_promised { promised == "yes" } else { promised == "no" or promised == "" }
}

// Whether their ids differ by more than case, so that one asset isn't being counted twice.
spec fn are_distinct(a: Asset, b: Asset) -> Bool {
  name_key(a.id) returns _ and name_key(b.id) returns _ and name_key(a.id) != name_key(b.id)
}

// Whether there's one asset for each of the rows and no other, in order of id.
spec fn is_inventory(
  assets: [Asset],
  names: [Text],
  rows: [Cells],
  types: Map<Text, Frozen<AssetType>>,
) -> Bool {
  assets.size == rows.size
    and every cells in rows {
      any asset in assets { is_asset_in(asset, names, cells, types) }
    }
    and every asset in assets {
      any cells in rows { is_asset_in(asset, names, cells, types) }
    }
    and every later in 0..assets.size {
      every earlier in 0..later {
        assets[earlier].id < assets[later].id and are_distinct(assets[earlier], assets[later])
      }
    }
}

const asset_columns: [Str] = ["id", "type", "quantity", "condition"]

// Returns the assets in order of id, so that sorting the spreadsheet can't change who wins a tie.
pub fn read_assets(text: Str, types: Map<Text, Frozen<AssetType>>) -> List<Asset> {
  claim if succeeds {
    opened = Sheet.open(text, asset_columns)
    is_inventory(result, opened.names, opened.rows_left(), types)
  }

  claim if succeeds { result.size > 0 }

  var assets = List<Asset>(), lines_by_id = Map<Text, Int>()
  var sheet = Sheet.open(text, asset_columns)
  check_promised_heading(sheet.header())
  spec names = sheet.names
  spec rows = sheet.rows_left()
  while sheet.next() {
    invariant sheet.names == names
      and assets.size <= rows.size
      and sheet.rows_left() == rows[assets.size..]
    invariant every at, asset in assets { is_asset_in(asset, names, rows[at], types) }
    invariant every asset in assets {
      name_key(asset.id) returns _ and lines_by_id.has(name_key(asset.id))
    }

    invariant every later in 0..assets.size {
      every earlier in 0..later { are_distinct(assets[earlier], assets[later]) }
    }

    row = sheet.row()
    id = row.filled_cell("id")
    if lines_by_id.get(name_key(id)) is some(line) {
      fail row.mistake("the id \"{id}\" is already on line {line}")
    }

    lines_by_id[name_key(id)] = row.line
    type_name = row.filled_cell("type")
    kind = types.get(name_key(type_name)) else fail unknown_type(row, type_name)
    expected = "a number above 0, with at most 2 decimal places"
    quantity = row.parsed("quantity", expected, cell => Quantity.of(try Measure.read(cell)))
    condition = read_condition(row, "condition")
    is_promised = row.parsed("promised", "yes, no or blank", parse_promised)
    assets.push(Asset { id, name: row.cell("name"), kind, quantity, condition, is_promised })
  }

  if assets.is_empty() {
    fail Mistake { line: none, message: "the inventory has no assets" }
  }

  assets.sort_by(asset => asset.id[..])
  assets
}

// Shuffling the inventory's rows gives the very same assets, and so the same forecast.
pub proof fn row_order_is_ignored(
  assets: [Asset],
  others: [Asset],
  names: [Text],
  rows: [Cells],
  shuffled: [Cells],
  types: Map<Text, Frozen<AssetType>>,
) {
  require is_permutation(shuffled, rows)
  require is_inventory(assets, names, rows, types) and is_inventory(others, names, shuffled, types)
  claim assets == others

  same_members_sorted(assets, others, (a, b) => a.id < b.id)
}

// Whether this row of the budgets file gives this amount for this year.
spec fn is_budget_in(year: Int, amount: Money, names: [Text], cells: Cells) -> Bool {
  written(names, cells, "year").to_int() == year
    and Amount.read(written(names, cells, "budget")) == amount
}

const budget_columns: [Str] = ["year", "budget"]

pub fn read_budgets(text: Str) -> Budgets {
  // Each year has its own row's amount, and there are no rows left over.
  claim if succeeds {
    opened = Sheet.open(text, budget_columns)
    result.amounts.size == opened.rows_left().size and every elapsed, amount in result.amounts {
      any cells in opened.rows_left() {
        is_budget_in(result.first_year + elapsed, amount, opened.names, cells)
      }
    }
  }

  claim if succeeds { result.amounts.size > 0 }

  var by_year = Map<CalendarYear, Money>()
  var sheet = Sheet.open(text, budget_columns)
  spec names = sheet.names
  spec rows = sheet.rows_left()
  while sheet.next() {
    invariant sheet.names == names
      and by_year.size <= rows.size
      and sheet.rows_left() == rows[by_year.size..]
    invariant every year, amount in by_year {
      any cells in rows { is_budget_in(year, amount, names, cells) }
    }

    row = sheet.row()
    year = row.parsed("year", "a year such as 2027", cell => CalendarYear.of(try cell.to_int()))
    if by_year.has(year) { fail row.mistake("{year} is listed twice") }
    by_year[year] = read_money(row, "budget")
  }

  first_year = by_year.keys().min() else fail Mistake { line: none, message: "there are no years" }
  var amounts = List<Money>()
  for year in first_year..first_year + by_year.size {
    invariant amounts.size == year - first_year
    invariant every elapsed, amount in amounts {
      any cells in rows { is_budget_in(first_year + elapsed, amount, names, cells) }
    }

    amount = by_year.get(year) else fail Mistake {
      line: none,
      message: "{year} is missing (give 0 for a year with no money)",
    }

    amounts.push(amount)
  }

  Budgets { first_year, amounts }
}
