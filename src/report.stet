// Lays a forecast out for a terminal.

import unicode { Align, format_table }
import ./assets { Asset }
import ./exposures { Exposure, are_all_exposures, exposures, unfunded_critical }
import ./funding { Plan, Reason }
import ./history { is_history }
import ./jobs { Group, Job }
import ./money { Money }
import ./planning { Year }
import ./reserve { Movement }

fn money_text(amount: Money) -> Text { amount.text().with_commas() }

table renewed_status(group: Group) -> Str {
  :critical                => "renewed (safety)"
  :preventive or :ordinary => "renewed"
}

table deferred_status(group: Group, reason: Reason) -> Str {
  :critical                | _             => "UNFUNDED SAFETY"
  :preventive or :ordinary | :does_not_fit => "deferred"
  :preventive or :ordinary | :held_back    => "deferred (saving)"
}

fn job_row(assets: [Asset], job: Job, status: Str) -> List<Text> {
  asset = assets[job.asset]
  [
    status,
    asset.id,
    asset.kind.name,
    job.condition.text().without_trailing_zeros(),
    "{job.due_since}",
    money_text(job.cost),
    asset.name,
  ]
}

// Whether the row gives this status to the job's asset, with the job's cost.
spec fn shows_job(row: [Text], label: Str, assets: [Asset], job: Job) -> Bool {
  row.size == 7
    and job.asset < assets.size
    and row[0] == label
    and row[1] == assets[job.asset].id
    and row[5] == money_text(job.cost)
}

fn job_rows(assets: [Asset], plan: Plan) -> List<List<Text>> {
  // Below the heading, there's a row for each job and no other.
  claim result.size == 1 + plan.renewed.size + plan.deferred.size
  claim every at, job in plan.renewed {
    label = if job.group is :critical { "renewed (safety)" } else { "renewed" }
    shows_job(result[1 + at], label, assets, job)
  }

  claim every at, left in plan.deferred {
    label = if left.job.group is :critical {
      "UNFUNDED SAFETY"
    } else if left.reason is :held_back {
      "deferred (saving)"
    } else {
      "deferred"
    }

    shows_job(result[1 + plan.renewed.size + at], label, assets, left.job)
  }

  var rows: List<List<Text>> = [
    ["Status", "Asset", "Type", "Condition", "Due since", "Cost", "Name"],
  ]
  for job in plan.renewed { rows.push(job_row(assets, job, renewed_status(job.group))) }
  for left in plan.deferred {
    rows.push(job_row(assets, left.job, deferred_status(left.job.group, left.reason)))
  }

  rows
}

fn job_table(assets: [Asset], plan: Plan) -> Text {
  if plan.renewed.is_empty() and plan.deferred.is_empty() { return "Nothing is due.\n" }

  format_table(job_rows(assets, plan), [:left, :left, :left, :right, :right, :right])
}

fn reserve_line(movement: Movement) -> Text {
  Movement { brought_in, carried_out, lapsed } = movement
  "Reserve: {money_text(brought_in)} brought in, {money_text(carried_out)} carried out,"
    + " {money_text(lapsed)} lapsed.\n"
}

// One year's work, spending and backlog, ending in a blank line.
pub fn year_section(assets: [Asset], year: Year) -> Text {
  claim if year.plan.renewed.size + year.plan.deferred.size > 0 {
    any format_table(rows, _) returned lines {
      rows == job_rows(assets, year.plan) and result.starts_with("== {year.number} ==\n{lines}")
    }
  }

  spec dangers = year.deferred_jobs().count(job => job.group is :critical)
  claim if dangers > 0 {
    result.ends_with(
      "WARNING: {dangers.with_noun("safety-critical asset")} unfunded in {year.number}.\n\n"
    )
  }

  // After the reserve's line comes the shortfall, if there's one, and then only the warning.
  claim if year.reserve is some(movement) {
    short = "Safety work in {year.number + 1} will be {money_text(year.shortfall)} short.\n"
    warning = "WARNING: {dangers.with_noun("safety-critical asset")} unfunded in {year.number}.\n"
    result.ends_with(
      reserve_line(movement)
        + (if year.shortfall > 0 { short } else { "" })
        + (if dangers > 0 { warning } else { "" })
        + "\n"
    )
  }

  plan = year.plan
  var text = "== {year.number} ==\n{job_table(assets, plan)}\n"
  text.add("Spent {money_text(plan.spent())} of {money_text(plan.funds)}")
  text.add(" on {plan.renewed.size.with_noun("renewal")}.")
  text.add(" Backlog: {money_text(year.backlog)} for {plan.deferred.size.with_noun("asset")}.\n")
  if year.reserve is some(movement) { text.add(reserve_line(movement)) }
  if year.shortfall > 0 {
    text.add("Safety work in {year.number + 1} will be {money_text(year.shortfall)} short.\n")
  }

  unfunded = unfunded_critical(plan).size
  if unfunded > 0 {
    text.add("WARNING: {unfunded.with_noun("safety-critical asset")} unfunded in {year.number}.\n")
  }

  text + "\n"
}

fn summary_heading(has_reserve: Bool) -> List<Text> {
  var heading: List<Text> = if has_reserve {
    ["Year", "Budget", "Brought in", "Spent", "Carried out", "Lapsed", "Backlog"]
  } else {
    ["Year", "Budget", "Spent", "Unspent", "Backlog"]
  }

  heading + ["Renewed", "Deferred", "Unfunded safety"]
}

fn summary_row(year: Year) -> List<Text> {
  plan = year.plan
  amounts: List<Money> = if year.reserve is some(Movement { brought_in, carried_out, lapsed }) {
    [year.budget, brought_in, plan.spent(), carried_out, lapsed, year.backlog]
  } else {
    [year.budget, plan.spent(), plan.unspent, year.backlog]
  }

  ["{year.number}"] + amounts.map(money_text) + [
    plan.renewed.size.with_commas(),
    plan.deferred.size.with_commas(),
    unfunded_critical(plan).size.with_commas(),
  ]
}

// Whether the row names the asset and its years, and gives an outcome that the plans bear out.
spec fn shows_exposure(row: [Text], exposure: Exposure, assets: [Asset], years: [Year]) -> Bool {
  Exposure { first_year, last_year, job } = exposure
  row.size == 5
    and job.asset < assets.size
    and row[0] == assets[job.asset].id
    and (row[2] == "{first_year}-{last_year}"
      or (first_year == last_year and row[2] == "{first_year}"))
    and any elapsed, year in years {
      is_renewal = year.number == last_year + 1 and year.renews(job.asset)
      is_left = elapsed == years.size - 1 and year.deferred_jobs().has(job)
      (is_renewal and row[3] == "renewed in {year.number}")
        or (is_left and row[3] == "STILL UNFUNDED, needs {money_text(job.cost)}")
    }
}

fn exposure_row(assets: [Asset], years: [Year], exposure: Exposure) -> List<Text> {
  proved require is_history(years, assets)
  proved require exposure.is_real(years) and exposure.ends_only_by_renewal(years)
  claim shows_exposure(result, exposure, assets, years)

  Exposure { first_year, last_year, job } = exposure
  asset = assets[job.asset]
  span = if first_year == last_year { "{first_year}" } else { "{first_year}-{last_year}" }

  // A critical job stays critical until it's funded, so only a renewal ends a run early.
  outcome = if last_year < years[years.size - 1].number {
    "renewed in {last_year + 1}"
  } else {
    "STILL UNFUNDED, needs {money_text(job.cost)}"
  }

  [asset.id, asset.kind.name, span, outcome, asset.name]
}

// Whether the rows, below their heading, are the exposures that were `found`.
spec fn lists_dangers(
  rows: [List<Text>],
  found: [Exposure],
  assets: [Asset],
  years: [Year],
) -> Bool {
  rows.size == 1 + found.size
    and every at, exposure in found { shows_exposure(rows[1 + at], exposure, assets, years) }
}

fn safety_section(assets: [Asset], years: [Year]) -> Text {
  proved require is_history(years, assets)
  claim any exposures(_, _) returned found {
    are_all_exposures(found, years)
      and if found.is_empty() {
        result == "No safety-critical work goes unfunded.\n"
      } else {
        any format_table(rows, _) returned lines {
          lists_dangers(rows, found, assets, years) and result.ends_with(lines)
        }
      }
  }

  found = exposures(years, proof_only(assets))
  if found.is_empty() { return "No safety-critical work goes unfunded.\n" }

  var rows: List<List<Text>> = [["Asset", "Type", "Unfunded in", "Outcome", "Name"]]
  for exposure in found { rows.push(exposure_row(assets, years, exposure)) }

  "== WARNING: safety-critical work that goes unfunded ==\n{format_table(rows, [])}"
}

// A line for each year, and then every unfunded danger. Those come last, to stay on the screen.
pub fn summary(assets: [Asset], years: [Year]) -> Text {
  proved require is_history(years, assets)
  claim result.ends_with(safety_section(assets, years))

  var rows: List<List<Text>> = [summary_heading(years.any(year => year.reserve is not none))]
  for year in years { rows.push(summary_row(year)) }
  alignments = List.filled_by(rows[0].size, at => if at == 0 { Align.left } else { :right })
  "== Summary ==\n{format_table(rows, alignments)}\n{safety_section(assets, years)}"
}
