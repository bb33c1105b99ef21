import ./assets { AssetType, Points }
import ./forecast { forecast }
import ./reserve { Reserve }
import ./samples { asset, bench, budgets_from_2027, fragile_bench, playground }

// A forecast from 2027, with no inflation and no reserve.
fn plain_forecast(assets: [Asset], take amounts: List<Money>) -> List<Year> {
  forecast(assets, budgets_from_2027(amounts), 0)
}

test "a year lists its work, its spending and its backlog" {
  assets = [
    asset("B1", bench(), 12.5),
    asset("B2", bench(), 30),
    asset("B3", bench(), 31),
    Asset { ..asset("P1", playground(), 20), name: "Elm Street" },
    asset("P2", playground(), 25),
  ]
  expect year_section(assets, plain_forecast(assets, [1650])[0]) == """
    == 2027 ==
    Status            Asset  Type        Condition  Due since      Cost  Name
    renewed (safety)  P1     playground         20       2027  1,500.00  Elm Street
    renewed           B1     bench            12.5       2027    100.00
    UNFUNDED SAFETY   P2     playground         25       2027  1,500.00
    deferred          B2     bench              30       2027    100.00

    Spent 1,600.00 of 1,650.00 on 2 renewals. Backlog: 1,600.00 for 2 assets.
    WARNING: 1 safety-critical asset unfunded in 2027.


    """
}

test "a quiet forecast says so" {
  years = plain_forecast([], [10])
  expect year_section([], years[0])
    == "== 2027 ==\nNothing is due.\n\nSpent 0.00 of 10.00 on 0 renewals. Backlog: 0.00 for 0 assets.\n\n"
  expect summary([], years).ends_with("\n\nNo safety-critical work goes unfunded.\n")
}

test "the summary tells apart each time that an asset is left unsafe" {
  assets = [asset("B1", fragile_bench(), 0)]
  expect summary(assets, plain_forecast(assets, [0, 99, 1000, 0, 0])) == """
    == Summary ==
    Year    Budget   Spent  Unspent  Backlog  Renewed  Deferred  Unfunded safety
    2027      0.00    0.00     0.00   100.00        0         1                1
    2028     99.00    0.00    99.00   100.00        0         1                1
    2029  1,000.00  100.00   900.00     0.00        1         0                0
    2030      0.00    0.00     0.00     0.00        0         0                0
    2031      0.00    0.00     0.00   100.00        0         1                1

    == WARNING: safety-critical work that goes unfunded ==
    Asset  Type   Unfunded in  Outcome                       Name
    B1     bench  2027-2028    renewed in 2029
    B1     bench  2031         STILL UNFUNDED, needs 100.00

    """
}

test "with a reserve, the summary follows the money" {
  assets = [asset("B1", bench(), 0)]
  budgets = budgets_from_2027([70, 1000])
  expect summary(assets, forecast(assets, budgets, 0, Reserve { balance: 5, cap: 60 })) == """
    == Summary ==
    Year    Budget  Brought in   Spent  Carried out  Lapsed  Backlog  Renewed  Deferred  Unfunded safety
    2027     70.00        5.00    0.00        60.00   15.00   100.00        0         1                0
    2028  1,000.00       60.00  100.00        60.00  900.00     0.00        1         0                0

    No safety-critical work goes unfunded.

    """
}

test "a name can't forge a line or control the terminal" {
  assets = [Asset { ..asset("B\n1", fragile_bench(), 0), name: "x\nrenewed\u{1b}[2J" }]
  years = plain_forecast(assets, [0])
  text = year_section(assets, years[0]) + summary(assets, years)
  expect not text.contains("\nrenewed") and not text.contains("\n1") and not text.contains("\u{1b}")
}

type WholeCondition = Int where 0 <= it <= 100
type BudgetSteps = Int where 0 <= it <= 40  // Each test says how much money a step is.

test "each unfunded danger is named in its year and at the end" (
  conditions: List<WholeCondition>,
  budgets: [BudgetSteps; 8],
) {
  var assets = List<Asset>()
  for at, condition in conditions {
    kind = if at % 2 == 0 { playground() } else { fragile_bench() }
    assets.push(asset("A{at}", kind, Points(condition)))
  }

  years = plain_forecast(assets, budgets.map(steps => Money(steps * 100)))
  ending = summary(assets, years).lines().map(line => line.words().list())
  for year in years {
    named = year_section(assets, year)
      .lines()
      .filter(line => line.starts_with("UNFUNDED SAFETY"))
      .map(line => Text(line.words().list()[2]))
    for at, item in assets {
      limit: Points = if at % 2 == 0 { 25 } else { 30 }
      is_unsafe =
        year.states[at].condition <= limit and not year.plan.renewed.any(job => job.asset == at)
      expect named.count(id => id == item.id) == Int(is_unsafe)
      expect ending.count(words => words.first() == item.id and covers(words[2], year.number))
        == Int(is_unsafe)
    }
  }
}

test "the closing list's outcomes are the renewals that were made" (
  conditions: List<WholeCondition>,
  budgets: [BudgetSteps; 8],
) {
  // The last of these types is dangerous again in the year after its renewal.
  kinds = [playground(), fragile_bench(), AssetType { ..bench(), due_at: 70, critical_at: 70 }]
  var assets = List<Asset>()
  for at, condition in conditions { assets.push(asset("{at}", kinds[at % 3], Points(condition))) }

  years = plain_forecast(assets, budgets.map(steps => Money(steps * 50)))
  text = summary(assets, years)
  (_, list) = text.cut_text("Outcome")
  for line in (list else "\n").lines()[1..] {
    [id, _, span, ..] = line.words().list() else panic("a row has an id, a type and a span")
    renewal = years.first_where(
      year => "{year.number}" >= span.first_bytes(4)
        and year.plan.renewed.any(job => "{job.asset}" == id)
    )
    if renewal is some(year) {
      expect line.ends_with("  renewed in {year.number}")
    } else {
      left =
        years[7].plan.deferred.first_where(each => "{each.job.asset}" == id) else panic("it's lost")
      expect line.ends_with("  STILL UNFUNDED, needs {left.job.cost.text().with_commas()}")
    }
  }
}

// Whether a span such as 2027 or 2027-2029 includes the year.
fn covers(span: Str, year: Int) -> Bool { span.first_bytes(4) <= "{year}" <= span.last_bytes(4) }
