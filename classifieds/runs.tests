import ./samples { on }

fn terms_on(today: Date, notice_days: Size, outlet: Outlet) -> Terms {
  Terms { outlet, notice_days, discounts: [], today }
}

test "a run can be added through its last day, and not afterwards" {
  (notice_days, last, next) = each((2, on("01-06"), on("01-07")), (0, on("01-08"), on("01-09")))
  outlet = each(Outlet.all)
  date = on("01-08")
  expect terms_on(last, notice_days, outlet).last_day(date) == last
  expect not terms_on(last, notice_days, outlet).is_past_last_day(date)
  expect terms_on(next, notice_days, outlet).is_past_last_day(date)
}

test "any notice rules out just the runs that are less than that far ahead" (
  terms: Terms,
  date: Date,
) {
  expect terms.is_past_last_day(date) == (time.days_between(terms.today, date) < terms.notice_days)
}
