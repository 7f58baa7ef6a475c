import ./samples { fridays }

const rates = ExtraRates { bold_word: 10, photo: 200, featured: 3000 }

fn plain_bill(price: Price, runs: Size, discounts: [Discount]) -> Bill {
  Bill.of(Charges.of(Charge.of(1, price), 1, Extras {}, rates, []), fridays(runs), discounts)
}

test "a run costs its text, its extras and its areas" {
  extras = Extras { bold_words: 2, photos: 3, featured: true }
  charges = Charges.of(Charge.of(5, 1), 5, extras, rates, [AreaFee { area: "Oyo", amount: 0.50 }])
  bill = Bill.of(charges, fridays(2), [])
  expect bill.run_price == 3625.50 and bill.total == 7251
}

test "only words that exist are charged as bold, whatever the minimum" {
  expect Charges.of(Charge.of(10, 1), 4, Extras { bold_words: 99 }, rates, []).bold.amount == 40
}

test "each run gets the best discount that it has reached, in whatever order they're listed" {
  discounts = [
    Discount { from_run: 4, percent: 25 },
    Discount { from_run: 2, percent: 10 },
    Discount { from_run: 4, percent: 5 },
  ]
  expect plain_bill(100, 5, discounts).runs.map(run => run.price) == [100, 90, 90, 75, 75]
}

test "a part of a kobo goes to the advertiser" {
  expect plain_bill(0.99, 1, [Discount { from_run: 1, percent: 1 }]).total == 0.98
  expect plain_bill(0.01, 1, [Discount { from_run: 1, percent: 1 }]).total == 0
}

test "one more run never lowers the total" (kobo: u32, runs: u8, discounts: List<Discount>) {
  price = money.Naira.units(kobo)
  expect plain_bill(price, runs, discounts).total
    <= plain_bill(price, Int(runs) + 1, discounts).total
}

test "a price that's too large is refused" {
  most = money.Naira.units(Int.max_value())
  expect plain_bill(most, 1, []).total == most
  expect plain_bill(most, 2, []) fails :too_large
  expect Charge.of(2, most) fails :too_large
}
