fn april(day: Int) -> Date { Date { year: 2026, month: 4, day: 1 }.with_day(day) }

test "two days returned repay the oldest two of three" {
  found = tally([april(9), april(2), april(5)], [april(20), april(20)])
  expect found.repaid.map(it => it.ours.day) == [2, 5]
  expect found.they_owe == [april(9)] and found.we_owe.is_empty()
}

expect tally([], []) == Tally {}

data Workday { day: time.Day, is_ours: Bool }

// The brief's own words, a day at a time.
fn tally_slowly(workdays: [Workday]) -> Tally {
  var book = Tally {}
  for workday in workdays.sorted_by(it => it.day) {
    date = april(workday.day)
    if workday.is_ours and not book.we_owe.is_empty() {
      book.repaid.push(Exchange { ours: date, theirs: book.we_owe.remove(0) })
    } else if workday.is_ours {
      book.they_owe.push(date)
    } else if not book.they_owe.is_empty() {
      book.repaid.push(Exchange { ours: book.they_owe.remove(0), theirs: date })
    } else {
      book.we_owe.push(date)
    }
  }

  book
}

test "it agrees with repaying a day at a time, and both households see one count" (
  workdays: List<Workday>,
) {
  ours = workdays.filter(it => it.is_ours).map(it => april(it.day))
  theirs = workdays.filter(it => not it.is_ours).map(it => april(it.day))
  expect tally(ours, theirs) == tally_slowly(workdays)
  expect tally(ours, theirs).they_owe == tally(theirs, ours).we_owe
}
