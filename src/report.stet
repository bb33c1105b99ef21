// Lays a forecast out for a terminal.

import unicode { Align, format_table }
import ./assets { Asset, Urgency }
import ./exposures { Exposure, exposures, unfunded_critical }
import ./forecast { Year, is_history }
import ./funding { Job, Plan }
import ./money { Money }

fn money_text(amount: Money) -> Text { amount.text().with_commas() }

table status(is_renewed: Bool, urgency: Urgency) -> Str {
  true  | :critical => "renewed (safety)"
  true  | :routine  => "renewed"
  false | :critical => "UNFUNDED SAFETY"
  false | :routine  => "deferred"
}

fn job_row(assets: [Asset], job: Job, is_renewed: Bool) -> List<Text> {
  asset = assets[job.asset]
  [
    status(is_renewed, job.urgency),
    asset.id,
    asset.kind.name,
    job.condition.text().without_trailing_zeros(),
    "{job.due_since}",
    money_text(job.cost),
    asset.name,
  ]
}

fn job_table(assets: [Asset], plan: Plan) -> Text {
  if plan.renewed.is_empty() and plan.deferred.is_empty() { return "Nothing is due.\n" }

  var rows: List<List<Text>> = [
    ["Status", "Asset", "Type", "Condition", "Due since", "Cost", "Name"],
  ]
  for job in plan.renewed { rows.push(job_row(assets, job, true)) }
  for job in plan.deferred { rows.push(job_row(assets, job, false)) }
  format_table(rows, [:left, :left, :left, :right, :right, :right])
}

// One year's work, spending and backlog, ending in a blank line.
pub fn year_section(assets: [Asset], year: Year) -> Text {
  plan = year.plan
  var text = "== {year.number} ==\n{job_table(assets, plan)}\n"
  text.add("Spent {money_text(plan.spent())} of {money_text(plan.budget)}")
  text.add(" on {plan.renewed.size.with_noun("renewal")}.")
  text.add(" Backlog: {money_text(year.backlog)} for {plan.deferred.size.with_noun("asset")}.\n")

  unfunded = unfunded_critical(plan).size
  if unfunded > 0 {
    text.add("WARNING: {unfunded.with_noun("safety-critical asset")} unfunded in {year.number}.\n")
  }

  text + "\n"
}

fn summary_row(year: Year) -> List<Text> {
  plan = year.plan
  [
    "{year.number}",
    money_text(plan.budget),
    money_text(plan.spent()),
    money_text(plan.unspent),
    money_text(year.backlog),
    plan.renewed.size.with_commas(),
    plan.deferred.size.with_commas(),
    unfunded_critical(plan).size.with_commas(),
  ]
}

fn exposure_row(assets: [Asset], exposure: Exposure, final_year: Int) -> List<Text> {
  Exposure { first_year, last_year, job } = exposure
  asset = assets[job.asset]
  span = if first_year == last_year { "{first_year}" } else { "{first_year}-{last_year}" }

  // A critical job stays critical until it's funded, so only a renewal ends a run early.
  outcome = if last_year < final_year {
    "renewed in {last_year + 1}"
  } else {
    "STILL UNFUNDED, needs {money_text(job.cost)}"
  }

  [asset.id, asset.kind.name, span, outcome, asset.name]
}

fn safety_section(assets: [Asset], years: [Year]) -> Text {
  proved require is_history(years, assets)

  found = exposures(years, proof_only(assets))
  if found.is_empty() { return "No safety-critical work goes unfunded.\n" }

  final_year = years[years.size - 1].number
  var rows: List<List<Text>> = [["Asset", "Type", "Unfunded in", "Outcome", "Name"]]
  for exposure in found { rows.push(exposure_row(assets, exposure, final_year)) }
  "== WARNING: safety-critical work that goes unfunded ==\n{format_table(rows, [])}"
}

// A line for each year, and then every unfunded danger. Those come last, to stay on the screen.
pub fn summary(assets: [Asset], years: [Year]) -> Text {
  proved require is_history(years, assets)

  var rows: List<List<Text>> = [
    ["Year", "Budget", "Spent", "Unspent", "Backlog", "Renewed", "Deferred", "Unfunded safety"],
  ]
  for year in years { rows.push(summary_row(year)) }
  alignments: List<Align> = [:left, :right, :right, :right, :right, :right, :right, :right]
  "== Summary ==\n{format_table(rows, alignments)}\n{safety_section(assets, years)}"
}
