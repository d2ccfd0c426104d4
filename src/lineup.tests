fn april(days: [Int]) -> List<Date> {
  days.map(day => Date { year: 2026, month: 4, day: 1 }.with_day(day))
}

fn plan(places: Int, neighbors: [Neighbor]) -> Text {
  fill(places, neighbors).map((id, hands) => "{id} {hands}").join(", ")
}

test "places go day by day to the oldest debts, and not to the largest" {
  neighbors = [
    Neighbor { id: "even", free_hands: 5 },
    Neighbor { id: "large", free_hands: 5, owes: april([10, 10, 10]) },
    Neighbor { id: "old", free_hands: 5, owes: april([2, 20]) },
  ]
  expect plan(3, neighbors) == "old 1, large 2, even 0"
  expect plan(5, neighbors) == "old 2, large 3, even 0"
  expect plan(7, neighbors) == "old 2, large 3, even 2"
}

test "the oldest debt is skipped if that household is busy or has no hands left" {
  neighbors = [
    Neighbor { id: "busy", free_hands: 3, is_busy: true, owes: april([1]) },
    Neighbor { id: "promised", free_hands: 0, owes: april([2]) },
    Neighbor { id: "small", free_hands: 1, owes: april([3, 3, 3]) },
  ]
  expect plan(4, neighbors) == "small 1"
}

test "new debt is spread, starting where the host owes least" {
  neighbors = [
    Neighbor { id: "owed", free_hands: 3, is_owed: 2 },
    Neighbor { id: "even", free_hands: 3 },
  ]
  expect plan(3, neighbors) == "even 2, owed 1"
  expect plan(-1, neighbors) == "even 0, owed 0"
}

test "days from one date are shared out in turn" {
  neighbors = ["a", "b"].map(id => Neighbor { id, free_hands: 3, owes: april([5, 5]) })
  expect plan(3, neighbors) == "a 2, b 1"
}

test "a promise uses up a household's first turns, and it's asked only for what it still owes" {
  neighbors = [
    Neighbor { id: "a", free_hands: 5, owes: april([5, 5]), promised: 1, spoken_for: 1 },
    Neighbor { id: "b", free_hands: 1, owes: april([5]) },
    Neighbor { id: "repaid", free_hands: 5, owes: april([1]), promised: 2, spoken_for: 2 },
  ]
  expect plan(1, neighbors) == "b 1, a 0"
  expect plan(9, neighbors) == "b 1, a 1"
}

test "days that are spoken for aren't called in again, and hands beyond them count as owed" {
  neighbors = [
    Neighbor { id: "beyond", free_hands: 3, owes: april([1]), spoken_for: 3 },
    Neighbor { id: "owed", free_hands: 3, is_owed: 1 },
    Neighbor { id: "old", free_hands: 3, owes: april([2, 20]), spoken_for: 1 },
    Neighbor { id: "new", free_hands: 1, owes: april([10]) },
  ]
  expect plan(3, neighbors) == "new 1, old 1, owed 1, beyond 0"
  expect plan(4, neighbors) == "new 1, old 1, owed 1, beyond 1"
}

expect plan(3, []) == ""

type Few = Int where 0 <= it <= 6

test "a plan fills what it can, within each household's hands" (
  places: u8,
  drawn: List<(Few, Bool, Few)>,
) {
  var neighbors = List<Neighbor>()
  for i, (hands, is_busy, owed) in drawn {
    neighbors.push(Neighbor {
      id: "{i}",
      free_hands: hands,
      is_busy,
      owes: april(List.filled(owed, i)),
    })
  }

  shares = fill(places, neighbors)
  available = neighbors.filter(it => not it.is_busy).sum(it => it.free_hands)
  expect shares.values().sum() == min(Int(places), available)
  expect neighbors.all(it => (shares.get(it.id) else 0) <= it.free_hands)
}
