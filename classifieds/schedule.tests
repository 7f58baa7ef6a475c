// January 1, 2027 is a Friday.
fn january(days: [Int]) -> List<Date> {
  days.map(day => Date.of(2027, 1, day) else panic("no such day"))
}

test "dates are put in order, and one that's repeated is one run" {
  expect print_runs(january([22, 8, 22]), :friday) == january([8, 22])
  expect online_runs(january([20, 2, 2]), 7) == january([2, 20])
}

test "a printed run has to be on the day that the sheet comes out" {
  expect print_runs(january([3]), :sunday) == january([3])
  expect print_runs(january([8, 9]), :friday) fails :no_issue(Date { day: 9, .. }, "Friday")
}

test "an online run can start on the day after the last one ends, and no sooner" {
  expect online_runs(january([1, 8]), 7) == january([1, 8])
  expect online_runs(january([7, 1]), 7) fails :still_online(
    Date { day: 1, .. },
    Date { day: 7, .. },
  )
}

test "a booking needs a date" {
  expect print_runs([], :friday) fails :no_dates
  expect online_runs([], 7) fails :no_dates
}
