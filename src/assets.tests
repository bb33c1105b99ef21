import ./samples { bench, playground }

test "an asset is due or critical at its threshold and below it" {
  expect playground().urgency(40.01) is none
  expect playground().urgency(40) == :routine
  expect playground().urgency(25.01) == :routine
  expect playground().urgency(25) == :critical
  expect playground().urgency(0) == :critical
}

test "a type with no safety threshold is never critical" { expect bench().urgency(0) == :routine }

test "a band includes its upper end" {
  expect playground().band(100).unit_cost == 800
  expect playground().band(40.01).unit_cost == 800
  expect playground().band(40).unit_cost == 1000
  expect playground().band(0).unit_cost == 1500
}

test "a year's wear is that of the band that the year starts in, and stops at 0" {
  expect playground().worn(41) == 36
  expect playground().worn(40) == 30
  expect playground().worn(11) == 0
  expect playground().worn(0) == 0
}
