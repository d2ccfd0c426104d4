// These tests break each rule on purpose. The mutations never do, so nothing else would notice if a
// rule were weakened or removed.
import ../share/values { Answer, HarvestDetails, Step }
import ./entry { Word }

// Rosa is a Quispe, Mario is a Mamani and Celia is a Condori. Each household has three hands.
// The Quispes need four hands at "pampa" and at "loma", on the same date.
fn village() -> State {
  var db = State {}
  for (person, id) in [("rosa", "quispe"), ("mario", "mamani"), ("celia", "condori")] {
    set_hands(edit db, id, 3)
    db.residents.put(person, Resident { household_id: id })
  }

  for id in ["pampa", "loma"] { set_harvest(edit db, id, 4) }

  db
}

const harvest_day = Date { year: 2027, month: 4, day: 10 }

fn set_harvest(edit db: State, id: Text, hands: Int, date: Date = harvest_day) {
  db.harvests.put(id, Harvest {
    host_id: "quispe",
    date,
    details: HarvestDetails { field: id, hands },
  })
}

// Gives the Mamanis a place, with none of the mutations' checks.
fn set_place(
  edit db: State,
  harvest_id: Text,
  hands: Int,
  answer: Answer = :promised,
  date: Date = harvest_day,
) {
  db.put_place(Place { harvest_id, household_id: "mamani", date, hands, answer })
}

fn set_hands(edit db: State, id: Text, hands: Int) {
  db.households.put(id, Household { details: HouseholdDetails { name: id, hands } })
}

// Returns the name of the rule that this edit breaks, or "" if it's allowed.
fn broken_rule(
  before: State,
  user_id: Str,
  role: Role = :member,
  make_edit: fn(edit State),
) -> Text {
  var after = copy before
  var tx = saved_state.fake_tx(user_id, harvest_day.start_of_day() + 12h, role.rank())
  make_edit(edit after)
  saved_state.run_rules(before, after, edit tx)
  if tx.broken_rule is some(rule) { "{rule.text()}" } else { "" }
}

test "only a secretary can set someone else's name" {
  expect broken_rule(village(), "rosa", db => db.names.put("rosa", "Rosa")) == ""
  expect broken_rule(village(), "mario", db => db.names.put("rosa", "Rosa")).contains("else's name")
  expect broken_rule(village(), "mario", :secretary, db => db.names.put("rosa", "Rosa")) == ""
}

const one_outsider = "nobody joins or leaves a household on the word of one outsider"

// Mal comes into a household, or Mario leaves his.
fn take_step(edit db: State, step: Step, household_id: Text = "mamani") {
  if step is :let_in {
    db.residents.put("mal", Resident { household_id })
  } else {
    db.residents.remove("mario")
  }

  db.proposals.remove(person_in(step))
}

fn person_in(step: Step) -> Text {
  if step is :let_in { "mal" } else { "mario" }
}

fn propose(edit db: State, step: Step, proposer_id: Text = "rosa", household_id: Text = "mamani") {
  db.proposals.put(person_in(step), Proposal { step, household_id, proposer_id, email: "" })
}

test "only a secretary who is in a household lets someone in, or takes them out, alone" {
  step = each(Step.all)
  var before = village()
  before.residents.put("marta", Resident { household_id: "mamani" })
  expect broken_rule(before, "marta", :secretary, db => take_step(edit db, step)) == ""
  (user_id, role) = each(
    ("marta", Role.member),
    ("mal", Role.member),
    ("rosa", Role.member),
    ("rosa", Role.secretary),
    ("rosa", Role.admin),
  )
  expect broken_rule(before, user_id, role, db => take_step(edit db, step)) == one_outsider
}

test "the second person is in that household, or is another secretary" {
  step = each(Step.all)
  var before = village()
  propose(edit before, step)
  (user_id, role, broken) = each(
    ("mario", Role.member, ""),
    ("celia", Role.secretary, ""),
    ("celia", Role.member, one_outsider),
    ("mal", Role.member, one_outsider),
    ("rosa", Role.admin, one_outsider),
  )
  expect broken_rule(before, user_id, role, db => take_step(edit db, step)) == broken
}

test "a proposal is only good for its own step and household, and not for its newcomer to agree to" {
  var before = village()
  propose(edit before, :let_in)
  expect broken_rule(before, "celia", :secretary, db => take_step(edit db, :let_in, "quispe"))
    == one_outsider
  expect broken_rule(before, "mal", :secretary, db => take_step(edit db, :let_in))
    .contains("lets themselves in")

  before.residents.put("mal", Resident { household_id: "mamani" })
  expect broken_rule(before, "celia", :secretary, db => db.residents.remove("mal")) == one_outsider
}

test "only a secretary proposes, in their own name, and only those concerned end a proposal" {
  (step, rule) = (each(Step.all), "only a secretary proposes")
  expect broken_rule(village(), "rosa", :secretary, db => propose(edit db, step)) == ""
  expect broken_rule(village(), "rosa", db => propose(edit db, step)).contains(rule)
  expect broken_rule(village(), "celia", :admin, db => propose(edit db, step)).contains(rule)
  own_id = person_in(step)
  expect broken_rule(village(), own_id, :admin, db => propose(edit db, step, own_id)).contains(rule)

  var before = village()
  propose(edit before, step)
  expect broken_rule(before, "mario", db => db.proposals.remove(own_id)) == ""
  expect broken_rule(before, "celia", db => db.proposals.remove(own_id)).contains(rule)
}

test "a proposal ends when its person's application or household changes" {
  var before = village()
  propose(edit before, :let_in)
  propose(edit before, :take_out)
  application = Application { email: "", details: HouseholdDetails { name: "Vilca", hands: 1 } }
  expect broken_rule(before, "mal", db => db.applications.put("mal", application))
    .contains("proposal ends")
  expect broken_rule(before, "celia", :secretary, db => db.residents.remove("mario"))
    .contains("proposal ends")
}

test "a secretary may join a new household, but not one that's already here" {
  (id, broken) = each(("ticona", ""), ("quispe", one_outsider))
  expect broken_rule(village(), "tomas", :secretary, db => {
    set_hands(edit db, "ticona", 3)
    db.residents.put("tomas", Resident { household_id: id })
  }) == broken
}

test "nobody takes themselves out of their household, unless a secretary has proposed it" {
  var before = village()
  rule = "nobody takes themselves out"
  expect broken_rule(before, "mario", :admin, db => take_step(edit db, :take_out)).contains(rule)
  expect broken_rule(before, "mario", :admin, db => {
    set_hands(edit db, "ticona", 3)
    db.residents.put("mario", Resident { household_id: "ticona" })
  }).contains(rule)

  propose(edit before, :take_out)
  expect broken_rule(before, "mario", :admin, db => take_step(edit db, :take_out)) == ""
}

test "only its own people change a household" {
  expect broken_rule(village(), "rosa", db => set_hands(edit db, "quispe", 5)) == ""
  expect broken_rule(village(), "celia", :secretary, db => set_hands(edit db, "quispe", 5))
    .contains("own people")
  expect broken_rule(village(), "rosa", db => set_hands(edit db, "another", 5))
    .contains("own people")
  expect broken_rule(village(), "rosa", db => db.households.remove("quispe")).contains("own people")
}

test "only a household sets its days away" {
  away = Absence { first: harvest_day, last: harvest_day }
  expect broken_rule(village(), "rosa", db => db.absences.put(("quispe", "1"), away)) == ""
  expect broken_rule(village(), "mario", db => db.absences.put(("quispe", "1"), away))
    .contains("days away")
}

test "only its host posts or changes a harvest" {
  id = each("pampa", "another")
  expect broken_rule(village(), "rosa", db => set_harvest(edit db, id, 9)) == ""
  expect broken_rule(village(), "mario", :admin, db => set_harvest(edit db, id, 9))
    .contains("only its host")
}

test "a harvest never changes once its day has ended" {
  (day, broken) = each((10, ""), (9, "a harvest never changes once its day has ended"))
  var before = village()
  set_harvest(edit before, "pampa", 4, harvest_day.with_day(day))
  saved = before.harvest("pampa")
  changed = each(
    Harvest { ..saved, is_called_off: true },
    Harvest { ..saved, date: harvest_day.with_day(20) },
  )
  expect broken_rule(before, "rosa", db => db.harvests.put("pampa", changed)) == broken
}

fn call_off(edit db: State, id: Text) {
  db.harvests.put(id, Harvest { ..db.harvest(id), is_called_off: true })
}

test "calling a harvest off is final, and frees its whole crew" {
  var before = village()
  set_place(edit before, "pampa", 1)
  expect broken_rule(before, "rosa", db => call_off(edit db, "pampa")).contains("whole crew")
  expect broken_rule(before, "rosa", db => {
    call_off(edit db, "pampa")
    set_place(edit db, "pampa", 1, :released)
  }) == ""

  call_off(edit before, "loma")
  expect broken_rule(before, "rosa", db => set_harvest(edit db, "loma", 4)).contains("is final")
  expect broken_rule(before, "mario", db => set_place(edit db, "loma", 1)).contains("is final")
  expect broken_rule(before, "rosa", db => set_place(edit db, "loma", 1, :asked))
    .contains("is final")
}

test "a host asks, and only a household itself promises" {
  expect broken_rule(village(), "mario", db => set_place(edit db, "pampa", 1)) == ""
  expect broken_rule(village(), "rosa", db => set_place(edit db, "pampa", 1, :asked)) == ""
  expect broken_rule(village(), "rosa", db => set_place(edit db, "pampa", 1)).contains("itself")
  expect broken_rule(village(), "celia", db => set_place(edit db, "pampa", 1, :released))
    .contains("itself")
}

test "a host can't replace a promise with a request, or let it go" {
  var before = village()
  set_place(edit before, "pampa", 1)
  answer = each(Answer.asked, :released)
  expect broken_rule(before, "rosa", db => set_place(edit db, "pampa", 1, answer))
    .contains("a promise stands")
  expect broken_rule(before, "mario", db => set_place(edit db, "pampa", 1, :declined)) == ""
}

test "only the host asks for more, just once, and only the household answers" {
  var before = village()
  set_place(edit before, "pampa", 1)
  promise = before.places.get(("pampa", "mamani")) else never
  (asked, answered) = (Place { ..promise, more: :asked(2) }, Place { ..promise, more: :closed })
  expect broken_rule(before, "rosa", db => db.put_place(asked)) == ""
  expect broken_rule(before, "celia", db => db.put_place(asked)).contains("itself")
  expect broken_rule(before, "rosa", db => db.put_place(Place { ..asked, hands: 3 }))
    .contains("itself")

  before.put_place(asked)
  expect broken_rule(before, "mario", db => db.put_place(answered)) == ""
  expect broken_rule(before, "rosa", db => db.put_place(answered)).contains("itself")

  before.put_place(answered)
  expect broken_rule(before, "rosa", db => db.put_place(asked)).contains("itself")
}

test "only the host takes a request back, only while it's waiting, and changes nothing else" {
  var before = village()
  (answer, more, is_waiting) = each(
    (Answer.asked, More.unasked, true),
    (Answer.promised, More.asked(2), true),
    (Answer.promised, More.unasked, false),
    (Answer.declined, More.unasked, false),
  )
  set_place(edit before, "pampa", 1, answer)
  before.set_more("pampa", "mamani", more)
  ended = (before.places.get(("pampa", "mamani")) else never).taken_back()
  expect (broken_rule(before, "rosa", db => db.put_place(ended)) == "") == is_waiting
  expect broken_rule(before, "rosa", db => db.put_place(Place { ..ended, hands: 2 })) != ""
  expect broken_rule(before, "celia", :admin, db => db.put_place(ended)).contains("itself")
  if is_waiting {
    expect broken_rule(before, "mario", db => db.put_place(ended)).contains("itself")
  }
}

test "no call-off, move or refusal adds a request for more to the hands that the village sees" {
  var before = village()
  set_place(edit before, "pampa", 1)
  before.set_more("pampa", "mamani", :asked(2))
  (hands, broken) =
    each((1, ""), (3, "the hands that the village sees in a place change only by a promise"))
  expect broken_rule(before, "rosa", db => {
    call_off(edit db, "pampa")
    set_place(edit db, "pampa", hands, :released)
  }) == broken

  expect broken_rule(before, "rosa", db => {
    set_harvest(edit db, "pampa", 4, harvest_day.with_day(20))
    set_place(edit db, "pampa", hands, :asked, harvest_day.with_day(20))
  }) == broken

  expect broken_rule(before, "mario", db => set_place(edit db, "pampa", hands, :declined)) == broken
  expect broken_rule(before, "mario", db => set_place(edit db, "pampa", hands)) == ""
}

test "a crew never changes once its day has ended" {
  (day, broken) = each((10, ""), (9, "a crew never changes once its day has ended"))
  var before = village()
  set_harvest(edit before, "pampa", 4, harvest_day.with_day(day))
  (user_id, answer) = each(("rosa", Answer.asked), ("mario", Answer.declined))
  expect broken_rule(before, user_id, db => set_place(edit db, "pampa", 1, answer)) == broken
}

test "no household promises more hands on one date than it has" {
  var before = village()
  set_place(edit before, "pampa", 2)
  expect broken_rule(before, "mario", db => set_place(edit db, "loma", 1)) == ""
  expect broken_rule(before, "mario", db => set_place(edit db, "loma", 2)).contains("than it has")
  expect broken_rule(before, "mario", db => set_hands(edit db, "mamani", 1)).contains("than it has")
  expect broken_rule(before, "mario", db => db.promised.remove(("mamani", harvest_day)))
    .contains("sums")
}

test "no crew has more hands than its host asked for" {
  var before = village()
  set_harvest(edit before, "pampa", 2)
  set_place(edit before, "pampa", 2)
  expect broken_rule(before, "mario", db => set_place(edit db, "pampa", 3)).contains("no crew")
  expect broken_rule(before, "rosa", db => set_harvest(edit db, "pampa", 1)).contains("no crew")
  expect broken_rule(before, "rosa", db => db.crew_sizes.remove("pampa")).contains("sums")
}

test "no household takes a place that's kept for another, beyond what it was asked for" {
  (day, is_kept) = each((12, true), (11, false))
  date = harvest_day.with_day(day)
  var before = village()
  set_harvest(edit before, "pampa", 4, date)
  before.put_place(Place {
    harvest_id: "pampa",
    household_id: "condori",
    date,
    hands: 3,
    answer: :asked,
  })

  (own, allowed) =
    each((none, 1), (some(Answer.asked), 2), (some(Answer.promised), 2), (some(Answer.declined), 1))
  if own is some(answer) { set_place(edit before, "pampa", 2, answer, date) }
  hands = each(1, 2, 3)
  expect broken_rule(before, "mario", db => set_place(edit db, "pampa", hands, :promised, date))
      .contains("kept for another")
    == (is_kept and hands > allowed)
}

test "a promise is for its harvest's date" {
  (later, wrong_date) = (harvest_day.with_day(20), "harvest's date")
  var before = village()
  set_place(edit before, "pampa", 2)
  set_harvest(edit before, "loma", 4, later)
  expect broken_rule(before, "rosa", db => set_harvest(edit db, "pampa", 4, later))
    .contains(wrong_date)
  expect broken_rule(before, "mario", db => set_place(edit db, "loma", 1)).contains(wrong_date)
}

test "a request is for its harvest's date, and moves with it" {
  later = harvest_day.with_day(20)
  var before = village()
  set_place(edit before, "pampa", 2, :asked)
  set_harvest(edit before, "loma", 4, later)
  expect broken_rule(before, "rosa", db => set_harvest(edit db, "pampa", 4, later))
    .contains("moves with it")
  expect broken_rule(before, "rosa", db => set_place(edit db, "loma", 1, :asked))
    .contains("moves with it")
}

// ## Entries

const blank_entry = Entry {
  harvest_id: "pampa",
  host_id: "quispe",
  helper_id: "mamani",
  date: harvest_day,
}

const recorded = Entry { ..blank_entry, host_word: Word { hands: 2, person_id: "rosa" } }
const confirmed = Entry { ..recorded, helper_word: Word { hands: 2, person_id: "mario" } }
const disputed = Entry { ..recorded, helper_word: Word { hands: 3, person_id: "mario" } }

fn set_entry(edit db: State, entry: Entry?) {
  key: (Text, Text) = ("pampa", "mamani")
  if entry is some(row) {
    db.entries.put(key, Private("quispe", row))
  } else {
    db.entries.remove(key)
  }
}

fn broken_by_entry(was: Entry?, now: Entry?, user_id: Str, role: Role = :member) -> Text {
  var before = village()
  set_entry(edit before, was)
  broken_rule(before, user_id, role, db => set_entry(edit db, now))
}

test "nobody confirms for another household, or for both" {
  expect broken_by_entry(none, recorded, "rosa") == ""
    and broken_by_entry(recorded, confirmed, "mario") == ""
  by_celia = Word { hands: 2, person_id: "celia" }
  forged =
    each(Entry { ..recorded, helper_word: by_celia }, Entry { ..recorded, host_word: by_celia })
  expect broken_by_entry(recorded, forged, "celia", :admin).contains("nobody confirms")

  by_mario = Entry { ..blank_entry, host_word: confirmed.helper_word }
  twice = Entry { ..by_mario, helper_word: confirmed.helper_word }
  expect broken_by_entry(by_mario, twice, "mario").contains("nobody confirms")
}

test "a day that has counted is final" {
  expect broken_by_entry(confirmed, disputed, "mario").contains("final")
  expect broken_by_entry(recorded, Entry { ..recorded, helper_id: "condori" }, "rosa")
    .contains("final")
  expect broken_by_entry(confirmed, none, "rosa", :admin) != ""
}

test "a household whose day has counted is asked for no more, and keeps the hands that worked" {
  var before = village()
  set_hands(edit before, "mamani", 4)
  set_place(edit before, "pampa", 3)
  (entry, is_final) = each((confirmed, true), (disputed, false))
  set_entry(edit before, entry)
  rule = "whose day has counted"
  expect broken_rule(before, "mario", db => set_place(edit db, "pampa", 2)) == ""
  expect broken_rule(before, "mario", db => set_place(edit db, "pampa", 4)).contains(rule)
    == is_final
  expect broken_rule(before, "mario", db => set_place(edit db, "pampa", 1)).contains(rule)
    == is_final
  expect broken_rule(before, "rosa", db => db.set_more("pampa", "mamani", :asked(1))).contains(rule)
    == is_final
}

test "work is only recorded at a harvest whose date has come" {
  tomorrows = Entry { ..recorded, date: harvest_day.with_day(11) }
  var before = village()
  set_harvest(edit before, "pampa", 4, tomorrows.date)
  entry = each(tomorrows, recorded)
  expect broken_rule(before, "rosa", db => set_entry(edit db, entry)).contains("has come")
}

test "no entry stays at a harvest that's moved or called off" {
  var before = village()
  set_entry(edit before, recorded)
  (id, broken) =
    each(("loma", ""), ("pampa", "no entry stays at a harvest that's moved or called off"))
  later = harvest_day.with_day(20)
  expect broken_rule(before, "rosa", db => call_off(edit db, id)) == broken
  expect broken_rule(before, "rosa", db => set_harvest(edit db, id, 4, later)) == broken
  expect broken_rule(before, "rosa", db => set_harvest(edit db, id, 9)) == ""
}

test "an entry is only removed if nobody came, and its harvest is moved or called off" {
  (host, helper) = (each(none, some(0), some(2)), each(none, some(0), some(2)))
  var before = village()
  set_entry(edit before, Entry {
    ..blank_entry,
    host_word: host.map(hands => Word { hands, person_id: "rosa" }),
    helper_word: helper.map(hands => Word { hands, person_id: "mario" }),
  })

  rule = "an entry is only removed if nobody came, and its harvest is moved or called off"
  expect broken_rule(before, "rosa", db => set_entry(edit db, none)) == rule
  is_moved = each(true, false)
  expect broken_rule(before, "rosa", db => {
    if is_moved {
      set_harvest(edit db, "pampa", 4, harvest_day.with_day(20))
    } else {
      call_off(edit db, "pampa")
    }

    set_entry(edit db, none)
  }) == if host == 2 or helper == 2 { rule } else { "" }
}

test "no work is recorded at a harvest that's called off" {
  var before = village()
  call_off(edit before, "pampa")
  expect broken_rule(before, "rosa", db => set_entry(edit db, recorded))
    == "no work is recorded at a harvest that's called off"
}

test "a host is never its own helper" {
  own_day = Private("quispe", Entry { ..recorded, helper_id: "quispe" })
  expect broken_rule(village(), "rosa", db => db.entries.put(("pampa", "quispe"), own_day))
    .contains("own helper")

  answer = each(Answer.asked, :promised)
  own_place = Place {
    harvest_id: "pampa",
    household_id: "quispe",
    date: harvest_day,
    hands: 1,
    answer,
  }

  expect broken_rule(village(), "rosa", db => db.put_place(own_place)).contains("own helper")
}

test "a helper has just one entry at each harvest" {
  key: (Text, Text) = each(("loma", "mamani"), ("pampa", "condori"))
  expect broken_rule(village(), "rosa", db => db.entries.put(key, Private("quispe", recorded)))
    .contains("just one entry")
}

test "only an impartial secretary corrects an entry, and only in a dispute" {
  correction = Word { hands: 3, person_id: "celia" }
  corrected = Entry { ..disputed, correction }
  expect broken_by_entry(disputed, corrected, "celia", :secretary) == ""
  expect broken_by_entry(disputed, corrected, "celia").contains("impartial")
  expect broken_by_entry(disputed, corrected, each("rosa", "mario"), :admin).contains("impartial")
  expect broken_by_entry(recorded, Entry { ..recorded, correction }, "celia", :secretary)
    .contains("impartial")
}

test "nobody corrects an entry that they spoke in, even after leaving that household" {
  speaker: Text = each("rosa", "mario")
  var before = village()
  set_entry(edit before, disputed)
  before.residents.remove(speaker)
  corrected = Entry { ..disputed, correction: Word { hands: 3, person_id: speaker } }
  expect broken_rule(before, speaker, :admin, db => set_entry(edit db, corrected))
    .contains("impartial")
}
