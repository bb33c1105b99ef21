import cli
import io
import system
import ./assessment { TooCostly }
import ./assets { Asset }
import ./forecast { forecast }
import ./history { is_history }
import ./input
import ./money { Money }
import ./planning { TooRich, Year }
import ./prices { Inflation }
import ./report
import ./reserve { Reserve }
import ./sheet { Mistake }

// Forecasts which park assets each year's budget can renew, funding safety first.
// Conditions run from 100 (new) down to 0. No cell in any of the files may hold a line break, and
// the inventory needs at least one asset.
// Safety-critical jobs rank first, then preventive ones, then the rest.
// An asset's promised cell is yes, no or blank. Until its first renewal, a promised asset that's
// due goes to the front of its own group. If there's no promised column, a heading that begins
// with "promis" is refused. Other misspellings go unnoticed.
// With a reserve, unspent money is carried into the next year, and routine work is held back if it
// would leave next year's safety work shorter of money. The reserve looks only one year ahead.
// Only with a reserve, a year is tight if next year's budget alone couldn't pay for next year's
// safety work, were nothing renewed. In a tight year, a routine job is preventive if its asset,
// left unrenewed, would be safety-critical next year.
data Options {
  assets: cli.File,      // CSV of id,type,quantity,condition and perhaps name,promised
  budgets: cli.File,     // CSV of year,budget
  types: cli.File,       // CSV of type,due_at,critical_at
  conditions: cli.File,  // CSV of type,up_to,decline,cost
  inflation: Inflation,  // the yearly rise in costs, such as 3.5
  reserve: Money?,       // keep a reserve, with this opening balance
  reserve_cap: Money?,   // the most that a year may carry out, if there's a limit
}
  where reserve_cap is none or reserve is not none, "--reserve-cap needs --reserve",
    not (reserve is some(balance) and reserve_cap is some(cap) and balance > cap),
    "--reserve is above --reserve-cap"

Options is cli.Cli {
  inflation as "--inflation PERCENT",
  reserve as "--reserve AMOUNT",
  reserve_cap as "--reserve-cap AMOUNT"
}

data BadFile { message: Text }

fn load<T: Owned>(file: cli.File, parse: fn(Str) -> T fails Mistake) -> T {
  text = io.read_text(file.path()) catch e { fail BadFile { message: "{file.text()}: {e.reason}" } }
  parse(text) catch mistake {
    place = if mistake.line is some(line) { "{file.text()}, line {line}" } else { file.text() }
    fail BadFile { message: "{place}: {mistake.message}" }
  }
}

fn print_report(assets: [Asset], years: [Year]) {
  proved require is_history(years, assets)
  claim if succeeds {
    io.printed()
      == years.flat_map(year => report.year_section(assets, year).bytes)
        + report.summary(assets, years).bytes
  }

  for done, year in years {
    invariant every each in years[..done] { report.year_section(assets, each) returns _ }
    invariant io.printed()
      == years[..done].flat_map(each => report.year_section(assets, each).bytes)

    io.write_stdout(report.year_section(assets, year))
  }

  io.write_stdout(report.summary(assets, years))
}

// The whole forecast is worked out first, so that bad input never leaves half a report.
fn run(options: Options) {
  claim if succeeds { print_report returned _ }

  // Each reader gets the whole of its own file, and just what the reader before it returned.
  claim before input.read_thresholds(text) {
    any io.read_text(path, _) returned whole { path == options.types.path() and text == whole }
  }

  claim before input.read_conditions(text, thresholds) {
    any io.read_text(path, _) returned whole { path == options.conditions.path() and text == whole }
      and any input.read_thresholds(_) returned given { identical(thresholds, given) }
  }

  claim before input.read_assets(text, types) {
    any io.read_text(path, _) returned whole { path == options.assets.path() and text == whole }
      and any input.read_conditions(_, _) returned given { identical(types, given) }
  }

  claim before input.read_budgets(text) {
    any io.read_text(path, _) returned whole { path == options.budgets.path() and text == whole }
  }

  claim before forecast(assets, budgets, _, _) {
    any input.read_assets(_, _) returned inventory { assets == inventory }
      and any input.read_budgets(_) returned given { budgets == given }
  }

  claim before print_report(assets, years) {
    any forecast(inventory, _, inflation, opening) returned planned {
      assets == inventory
        and years == planned
        and inflation == options.inflation
        and opening?.balance == options.reserve
        and opening?.cap == options.reserve_cap
    }
  }

  // A report on no assets, or on no years, would be an all-clear that means nothing.
  claim before print_report(assets, years) { assets.size > 0 and years.size > 0 }

  thresholds = load(options.types, input.read_thresholds)
  types = load(options.conditions, text => input.read_conditions(text, thresholds))
  assets = load(options.assets, text => input.read_assets(text, types))
  budgets = load(options.budgets, input.read_budgets)
  opening = options.reserve.map(balance => Reserve { balance, cap: options.reserve_cap })
  print_report(assets, forecast(assets, budgets, options.inflation, opening))
}

fn main() -> u8 {
  options = cli.read<Options>("renewals", reject_repeats: true) catch e { return cli.report(e) }
  run(options) catch e {
    return match e {
      BadFile(bad) => io.report(1, "renewals: {system.unquoted_line(bad.message)}")
      TooCostly(costly) =>
        io.report(1, "renewals: the costs in {costly.year} are too large to count")
      TooRich(rich) => io.report(1, "renewals: the funds in {rich.year} are too large to count")
      io.Error(cause) => io.report(3, "renewals: the report is incomplete: {cause.reason}")
    }
  }

  0
}
