// The command line, and the help that explains it.

import server/scenarios { CommandResult }
import ./park { Park, Tables }

const tables = Tables {
  types: "type,due_at,critical_at\npath,40,20\n",
  conditions: "type,up_to,decline,cost\npath,100,10,50\npath,20,10,80\n",
}

const one_path = Park {
  tables,
  assets: "id,type,quantity,condition\nP1,path,10,30\n",
  budgets: "year,budget\n2027,400\n2028,1000\n",
}

fn help() -> Text { one_path.run_with_arguments("--help").stdout }

fn usage_error(message: Str) -> CommandResult {
  CommandResult { exit_code: 2, stderr: "renewals: {message} (see --help)\n" }
}

test "inflation may be negative" with scenarios {
  expect one_path.run("--inflation -1").stdout.contains("Spent 792.00 of 1,000.00")
}

test "a missing or bad inflation rate exits with 2" with scenarios {
  inflation = each("", "--inflation lots", "--inflation -100", "--inflation 1.00001")
  expect one_path.run(inflation).exit_code == 2
}

test "a repeated option, such as a second inventory, doesn't replace the first" with scenarios {
  (option, value) = each(
    ("--assets", "assets.csv"),
    ("--budgets", "budgets.csv"),
    ("--types", "types.csv"),
    ("--conditions", "conditions.csv"),
    ("--inflation", "3"),
  )
  expect one_path.run("--inflation 30 {option} {value}") == usage_error("{option} was given twice")
}

test "a reserve's opening balance may be anything from 0 up to its cap" with scenarios {
  expect one_path.run("--inflation 0 --reserve 0").stdout.contains("Spent 0.00 of 400.00")
  expect one_path.run("--inflation 0 --reserve 99.99 --reserve-cap 99.99").stdout.contains(
    "Spent 0.00 of 499.99 on 0 renewals. Backlog: 500.00 for 1 asset.\n"
      + "Reserve: 99.99 brought in, 99.99 carried out, 400.00 lapsed.\n"
  )
}

test "a bad reserve exits with 2, and names its option" with scenarios {
  (options, message) = each(
    ("--reserve-cap 300", "--reserve-cap needs --reserve"),
    ("--reserve 300.01 --reserve-cap 300", "--reserve is above --reserve-cap"),
    ("--reserve 1 --reserve 2", "--reserve was given twice"),
    ("--reserve 1 --reserve-cap 2 --reserve-cap 3", "--reserve-cap was given twice"),
  )
  expect one_path.run("--inflation 0 {options}") == usage_error(message)
}

test "a bad amount exits with 2, and names its option" with scenarios {
  (others, option) = each(("", "--reserve"), ("--reserve 0", "--reserve-cap"))
  amount = each("", "-0.01", "1.001", "lots", "1,000", "92233720368547758.08")
  outcome = one_path.run("--inflation 0 {others} {option} {amount}")
  expect outcome.exit_code == 2 and outcome.stdout.is_empty()
  expect outcome.stderr.starts_with("renewals: {option} ")
}

test "the help names the inflation option" with scenarios {
  expect help().contains("--inflation PERCENT")
}

test "the help explains the reserve" with scenarios {
  text = help()
  expect text.contains("--reserve AMOUNT") and text.contains("--reserve-cap AMOUNT")
  expect text.contains("looks only one year ahead")
  expect text.contains("a year is tight if") and text.contains("preventive")
}

test "the help explains the promised column" with scenarios {
  text = help()
  expect text.contains("perhaps name,promised") and text.contains("yes, no or blank")
}
