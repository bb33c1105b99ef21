// What work costs in a given year.

import big { Integer, is_rounded_quotient, power }
import ./assets { Measure, Quantity }
import ./money { Amount, Money, is_too_much }

pub type Percent = Decimal(4)
pub type Inflation = Percent where it > -100

const percent_units = 1_000_000  // 100%, in a Percent's units
const quantity_units = 100       // a quantity of 1, in a Quantity's units

// One year's prices, as a multiple of the first year's. It's kept as an exact fraction, so that a
// price is rounded just once, however far ahead the year is.
pub type PriceIndex { numerator: Integer, denominator: Integer }
  claim @numerator.value() > 0 and @denominator.value() > 0

// Whether this is (1 + inflation) to the power `years`. The spec functions take their scales from
// the types, so that they also check the constants above.
pub spec fn PriceIndex.is_after(self, years: Int, inflation: Inflation) -> Bool {
  whole = Percent(100).units
  @numerator.value() == power(whole + inflation.units, years)
    and @denominator.value() == power(whole, years)
}

pub fn PriceIndex.after(years: Size, inflation: Inflation) -> PriceIndex {
  claim result.is_after(years, inflation)

  whole = Integer.from_int(percent_units)
  PriceIndex { numerator: whole.add_int(inflation.units).pow(years), denominator: whole.pow(years) }
}

// Whether `price` is the exact one to the nearest cent, with a half rounded up.
pub spec fn PriceIndex.is_price(self, price: Money, unit_cost: Money, quantity: Quantity) -> Bool {
  is_rounded_quotient(
    price.units,
    @numerator.value() * unit_cost.units * quantity.units,
    @denominator.value() * Measure(1).units,
    :half_up,
  )
}

// The price in cents, however large it is.
pub spec fn PriceIndex.cents(self, unit_cost: Money, quantity: Quantity) -> Int {
  claim result >= 0

  divisor = @denominator.value() * Measure(1).units
  (2 * @numerator.value() * unit_cost.units * quantity.units + divisor) / (2 * divisor)
}

// Other modules' claims use `cents`, since it can be added up. This checks its formula against the
// library's definition of rounding.
pub proof fn cents_are_the_price(
  prices: PriceIndex,
  price: Money,
  unit_cost: Money,
  quantity: Quantity,
) {
  claim (price.units == prices.cents(unit_cost, quantity))
    == prices.is_price(price, unit_cost, quantity)
}

pub fn PriceIndex.price_in_cents(self, unit_cost: Money, quantity: Quantity) -> Integer {
  claim result.value() == @cents(unit_cost, quantity)

  exact = @numerator.mul_int(unit_cost.units).mul_int(quantity.units)
  exact.div_rounded(@denominator.mul_int(quantity_units), :half_up)
    else panic("the denominator is positive")
}

// Returns none if the price is more than Money can hold.
pub fn PriceIndex.price(self, unit_cost: Money, quantity: Quantity) -> Money? {
  claim if result is some(price) { @is_price(price, unit_cost, quantity) }
  claim match result {
    some(price) => price.units == @cents(unit_cost, quantity)
    none => is_too_much(@cents(unit_cost, quantity))
  }

  Amount.units(try @price_in_cents(unit_cost, quantity).to_int())
}

pub proof fn same_year_same_prices(a: PriceIndex, b: PriceIndex, years: Int, inflation: Inflation) {
  require a.is_after(years, inflation) and b.is_after(years, inflation)
  claim a == b

  a.numerator.equals_by_value(b.numerator)
  a.denominator.equals_by_value(b.denominator)
}
