// Amounts in naira, exact to the kobo. Rates and quantities have no set limit, so arithmetic on
// them can fail.

import ./refusal { Refusal }

pub type Naira = Decimal(2)
pub type Price = Naira where it >= 0, "can't be negative"
pub type Percent = Int where 0 <= it <= 100

pub fn times(rate: Price, quantity: Size) -> Price {
  Naira.units(rate.units.checked_mul(quantity) else fail Refusal.too_large)
}

pub fn add_up(prices: [Price]) -> Price {
  claim if succeeds { result.units == prices.sum(price => price.units) }
  claim if fails {
    fails :too_large and prices.sum(price => price.units) > Int.max_value()
  }

  var total: Price = 0
  for price in prices { total = total.checked_add(price) else fail Refusal.too_large }
  total
}

// A part of a kobo goes to the advertiser.
pub fn reduced(price: Price, percent_off: Percent) -> Price {
  claim result.units == price.units * (100 - percent_off) / 100

  price.mul_div(100 - percent_off, 100, :down) else never
}
