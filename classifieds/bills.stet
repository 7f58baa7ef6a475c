// Adds up the price of an ad on the site or in the sheet: first for one run, and then for them all.

import json { Json }
import time { Date }
import ./money { Percent, Price }

// What an advertiser can add to an ad. The bold words are the first ones.
pub data Extras { bold_words: Size = 0, photos: Size = 0, featured: Bool = false }
pub data ExtraRates { bold_word: Price, photo: Price, featured: Price }

// Takes `percent` off the run numbered `from_run`, counting from 1, and off each later one.
pub data Discount { from_run: RunNumber, percent: Percent }
pub type RunNumber = Int where it >= 1

pub data Charge { quantity: Size, rate: Price, amount: Price }
pub data AreaFee { area: Text, amount: Price }

// The charges for one run. `text` is for words on the site, and for lines in the sheet.
pub data Charges {
  text: Charge,
  bold: Charge,
  photos: Charge,
  featured: Charge,
  areas: List<AreaFee>,
}

pub data Run { date: Date, percent_off: Percent, price: Price }
pub data Bill { charges: Charges, run_price: Price, runs: List<Run>, total: Price }

pub Extras is Json
pub ExtraRates is Json
pub Discount is Json
pub Bill is Json

internal fn Charge.of(quantity: Size, rate: Price) -> Charge {
  Charge { quantity, rate, amount: money.times(rate, quantity) }
}

internal fn Charges.of(
  text: Charge,
  word_count: Size,
  extras: Extras,
  rates: ExtraRates,
  take areas: List<AreaFee>,
) -> Charges {
  claim if fails {
    fails :too_large and rates.price(extras, word_count) > Int.max_value()
  }

  claim if succeeds {
    result.sum()
      == text.amount.units + rates.price(extras, word_count) + areas.sum(fee => fee.amount.units)
  }

  Charges {
    text,
    bold: Charge.of(min(extras.bold_words, word_count), rates.bold_word),
    photos: Charge.of(extras.photos, rates.photo),
    featured: Charge.of(if extras.featured { 1 } else { 0 }, rates.featured),
    areas,
  }
}

// One run costs the sum of its charges, less the discount that's shown, which never makes it dearer
// or negative. The total is the sum of the runs.
pub spec fn Bill.adds_up(self) -> Bool {
  Charges { text, bold, photos, featured, areas } = @charges
  extras = bold.amount.units + photos.amount.units + featured.amount.units
  @run_price.units == text.amount.units + extras + areas.sum(fee => fee.amount.units)
    and (every run in @runs {
      run.price.units == @run_price.units * (100 - run.percent_off) / 100
    })
    and (every run in @runs { 0 <= run.price <= @run_price })
    and @total.units == @runs.sum(run => run.price.units)
}

internal spec fn Charge.is_for(self, quantity: Int, rate: Price) -> Bool {
  @quantity == quantity and @rate == rate and @amount.units == quantity * rate.units
}

internal spec fn Charge.multiplies_out(self) -> Bool { @amount.units == @quantity * @rate.units }

internal spec fn Charges.add_up_to(self, run_price: Price) -> Bool {
  @text.multiplies_out()
    and @bold.multiplies_out()
    and @photos.multiplies_out()
    and @featured.multiplies_out()
    and @sum() == run_price.units
}

internal spec fn Charges.has_each_area_once(self) -> Bool {
  every area: Text { @areas.map(fee => fee.area).count_of(area) <= 1 }
}

// Whether this bills `quantity` words or lines, its charges add up, and its runs are in date order.
internal spec fn Bill.is_for(self, quantity: Int) -> Bool {
  @charges.text.quantity == quantity
    and @charges.add_up_to(@run_price)
    and every at in 1..@runs.size { @runs[at - 1].date < @runs[at].date }
}

// Whether these are the charges for `extras`, in an ad of `words` words.
internal spec fn Charges.are_for(self, extras: Extras, words: Int, rates: ExtraRates) -> Bool {
  @bold.is_for(min(extras.bold_words, words), rates.bold_word)
    and @photos.is_for(extras.photos, rates.photo)
    and @featured.is_for(if extras.featured { 1 } else { 0 }, rates.featured)
}

// The largest discount that the run numbered `run` has reached.
pub spec fn discount_earned(discounts: [Discount], run: Int) -> Int {
  claim 0 <= result <= 100
  claim every discount in discounts {
    if discount.from_run <= run { discount.percent <= result }
  }

  claim result == 0
    or any discount in discounts { discount.from_run <= run and discount.percent == result }

  last = discounts.last() else return 0
  others = discount_earned(discounts[..discounts.size - 1], run)
  if last.from_run <= run { max(others, last.percent) } else { others }
}

internal spec fn Bill.gives(self, discounts: [Discount]) -> Bool {
  every at, run in @runs { run.percent_off == discount_earned(discounts, at + 1) }
}

internal spec fn Bill.never_gets_dearer(self) -> Bool {
  every at in 1..@runs.size { @runs[at].price <= @runs[at - 1].price }
}

// What these runs would come to, if each cost `run_price` before its discount.
internal spec fn Bill.total_at(self, run_price: Int) -> Int {
  @runs.sum(run => run_price * (100 - run.percent_off) / 100)
}

pub proof fn differ_by_run_price(bill: Bill, other: Bill, discounts: [Discount]) {
  require other.adds_up(), bill.runs.size == other.runs.size
  require bill.gives(discounts), other.gives(discounts)
  claim other.total.units == bill.total_at(other.run_price.units)
}

// The price of one run, in kobo and before any discount.
internal spec fn Charges.sum(self) -> Int {
  @text.amount.units
    + @bold.amount.units
    + @photos.amount.units
    + @featured.amount.units
    + @areas.sum(fee => fee.amount.units)
}

internal spec fn ExtraRates.price(self, extras: Extras, words: Int) -> Int {
  min(extras.bold_words, words) * @bold_word.units
    + extras.photos * @photo.units
    + if extras.featured { @featured.units } else { 0 }
}

// `dates` has one date for each run, in order.
internal fn Bill.of(charges: Charges, dates: [Date], discounts: [Discount]) -> Bill {
  claim if succeeds { result.charges == charges and result.adds_up() }
  claim if succeeds {
    result.runs.map(run => run.date) == dates and result.gives(discounts)
  }

  claim if succeeds { result.never_gets_dearer() }
  claim if succeeds { result.total.units <= charges.sum() * dates.size }
  claim if fails {
    fails :too_large and charges.sum() * max(dates.size, 1) > Int.max_value()
  }

  Charges { text, bold, photos, featured, areas } = charges
  area_fees = money.add_up(areas.map(fee => fee.amount))
  run_price = money.add_up([text.amount, bold.amount, photos.amount, featured.amount, area_fees])
  var runs = List<Run>()
  for at, date in dates {
    invariant runs.sum(run => run.price.units) <= run_price.units * at

    percent_off = best_discount(discounts, at + 1)
    runs.push(Run { date, percent_off, price: money.reduced(run_price, percent_off) })
  }

  Bill { charges, run_price, total: money.add_up(runs.map(run => run.price)), runs }
}

// Discounts don't stack. A run gets the largest that it qualifies for.
internal fn best_discount(discounts: [Discount], run: RunNumber) -> Percent {
  claim result == discount_earned(discounts, run)

  discounts.filter(discount => discount.from_run <= run).map(discount => discount.percent).max()
    else 0
}
