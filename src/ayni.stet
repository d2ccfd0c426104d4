// The count between two households. A day repays the oldest day owed, so our first day in their
// field is matched with their first in ours, our second with their second, and so on. It's worked
// out from the dates, so it doesn't depend on which day was confirmed first.
import time { Date }

// A day that we worked for them, and one that they worked for us. The later repaid the earlier.
pub data Exchange { ours: Date, theirs: Date }

// Each list begins with the oldest. A date comes once for each hand that worked on it.
pub data Tally { repaid: List<Exchange> = [], they_owe: List<Date> = [], we_owe: List<Date> = [] }

pub fn tally(we_worked: [Date], they_worked: [Date]) -> Tally {
  // No day is lost, made up or repaid twice.
  claim is_permutation(result.our_days(), we_worked)
    and is_permutation(result.their_days(), they_worked)

  // Days are repaid in the order that they were worked, so none waits while a later one is repaid.
  claim is_in_order(result.our_days()) and is_in_order(result.their_days())

  // A day is never left owing while there's one to repay it with.
  claim result.they_owe.is_empty() or result.we_owe.is_empty()

  // Nobody is said to owe more than they've had beyond what they've given.
  claim result.we_owe.size == max(0, they_worked.size - we_worked.size)

  (ours, theirs) = (we_worked.sorted(), they_worked.sorted())
  matched = min(ours.size, theirs.size)
  Tally {
    repaid: List.filled_by(matched, i => Exchange { ours: ours[i], theirs: theirs[i] }),
    they_owe: ours[matched..],
    we_owe: theirs[matched..],
  }
}

pub spec fn Tally.our_days(self) -> [Date] { @repaid.map(it => it.ours) + @they_owe }
pub spec fn Tally.their_days(self) -> [Date] { @repaid.map(it => it.theirs) + @we_owe }

// The oldest days are the ones that are repaid, and only one household owes any.
pub spec fn Tally.is_settled(self) -> Bool {
  is_in_order(@our_days())
    and is_in_order(@their_days())
    and (@they_owe.is_empty() or @we_owe.is_empty())
}

spec fn is_in_order(dates: [Date]) -> Bool {
  every i in 1..dates.size { dates[i - 1] <= dates[i] }
}
