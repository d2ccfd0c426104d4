// These tests break each rule on purpose. The mutations never do, so nothing else would notice if a
// rule were weakened or removed.

// Rosa is a Quispe, Mario is a Mamani and Celia is a Condori. Each household has three hands.
fn village() -> State {
  var db = State {}
  for (person, id) in [("rosa", "quispe"), ("mario", "mamani"), ("celia", "condori")] {
    set_hands(edit db, id, 3)
    db.residents.put(person, Resident { household_id: id })
  }

  db
}

fn set_hands(edit db: State, id: Text, hands: Int) {
  db.households.put(id, Household { details: HouseholdDetails { name: id, hands } })
}

// Returns the name of the rule that this edit breaks, or "" if it's allowed.
fn broken_rule(
  before: State,
  user_id: Str,
  role: Role = :member,
  make_edit: fn(edit State),
) -> Text {
  var after = copy before, tx = saved_state.fake_tx(user_id, Moment.epoch(), role.rank())
  make_edit(edit after)
  saved_state.run_rules(before, after, edit tx)
  if tx.broken_rule is some(rule) { "{rule.text()}" } else { "" }
}

test "only a secretary can set someone else's name" {
  expect broken_rule(village(), "rosa", db => db.names.put("rosa", "Rosa")) == ""
  expect broken_rule(village(), "mario", db => db.names.put("rosa", "Rosa")).contains("else's name")
  expect broken_rule(village(), "mario", :secretary, db => db.names.put("rosa", "Rosa")) == ""
}

test "only a secretary lets someone into a household, or takes them out" {
  quispe = Resident { household_id: "quispe" }
  expect broken_rule(village(), "celia", :secretary, db => db.residents.put("mal", quispe)) == ""
  expect broken_rule(village(), each("mal", "rosa"), db => db.residents.put("mal", quispe))
    .contains("lets someone in")
  expect broken_rule(village(), "mario", db => db.residents.remove("rosa"))
    .contains("lets someone in")
}

test "only its own people change a household" {
  expect broken_rule(village(), "rosa", db => set_hands(edit db, "quispe", 5)) == ""
  expect broken_rule(village(), "celia", :secretary, db => set_hands(edit db, "quispe", 5))
    .contains("own people")
  expect broken_rule(village(), "rosa", db => set_hands(edit db, "another", 5))
    .contains("own people")
  expect broken_rule(village(), "rosa", db => db.households.remove("quispe")).contains("own people")
}
