// The host's plan against a plain model, after each of a drawn series of steps. These call the
// exports directly, which is quick enough to try long series.
import calls { Edit, Seen }
import sim
import time { Date }
import server/backend { Tx, fake_user }
import server/saved_state { fake_tx }
import ../share/values { HarvestDetails, HouseholdDetails }
import ./absences
import ./also_asked
import ./asking
import ./asking { WaitingRequest }
import ./crews
import ./crews { Offer }
import ./entries
import ./harvests
import ./harvests { Occasion }
import ./households
import ./rescheduling
import ./rows { Household, Resident }
import ./state { State }
import ./village { march }

// Quispe is the host.
type Who = condori | huanca | mamani
type Few = Int where 1 <= it <= 3
type Need = Int where 1 <= it <= 9

// Quispe's other fields on each date, which were posted before and after the harvest that moves.
type Other = earlier | later

// Two more hosts, who each have two fields on each date.
type Rival = apaza | vilca

type Deed =
  | is_asked(Few)
  | promises(Few)
  | declines
  | declines_more
  | has_request_taken_back
  | is_asked_at(Other, Few)
  | declines_at(Other)
  | is_asked_by(Rival, Other, Few)
  | declines_for(Rival, Other)
  | promises_elsewhere(Few)
  | is_recorded_yesterday(Few)
  | keeps_hands(Few)
  | posts_or_calls_off
  | leaves_or_returns

// ## The model

// A household's other plans for one date. The optionals hold the server's ids, and `waiting_at`
// has the hands that it's asked for at each of the other fields. `asked_by` has those at each
// rival's fields, and nothing in the model of Quispe's plan reads it.
data Day {
  elsewhere: Int = 0,
  own_harvest: Text? = none,
  absence: Text? = none,
  waiting_at: [Int; 2] = [0, 0],
  asked_by: [[Int; 2]; 2] = [[0, 0], [0, 0]],
}

// The harvest moves between two dates, and `day` is the one that it's on.
data Neighbor {
  name: Text,
  owes: List<Int>,
  hands: Int = 3,
  promised: Int = 0,
  waiting: Int = 0,
  turned_down: Int = 0,
  shown: Int = 0,  // The number that the village sees it has promised, or was asked for.
  recorded: Int = 0,
  is_done_with_asking: Bool = false,
  day: Day = Day {},
  other_day: Day = Day {},
}

fn Neighbor.could_send(self) -> Int {
  if @day.own_harvest is not none or @day.absence is not none { return 0 }
  @hands - @promised - @day.elsewhere
}

// Both of the harvest's dates are far enough off for places to be kept.
fn Neighbor.keeps(self) -> Int { min(@seen_asked(), @could_send()) }

fn Neighbor.seen_asked(self) -> Int {
  if @promised == 0 and @waiting > 0 { @shown } else { 0 }
}

fn Neighbor.is_new(self) -> Bool { @promised + @waiting + @turned_down == 0 }

// The places that it covers at each field, in the order that they were posted. Each hand goes to
// the first request that still lacks one.
fn Neighbor.covers(self) -> [Int; 3] {
  asked = [@day.waiting_at[0], @waiting, @day.waiting_at[1]]
  var covered = [0, 0, 0]
  for _ in 0..@could_send() {
    if [0, 1, 2].first_where(i => covered[i] < asked[i]) is some(i) { covered[i] += 1 }
  }

  covered
}

fn Neighbor.left_over(self) -> Int { @could_send() - @covers().sum() }

// Every harvest that a neighbor promises to is Quispe's.
fn Neighbor.spoken_for(self) -> Int {
  on_other_day = Neighbor { ..self, promised: 0, waiting: 0, day: @other_day }
  @recorded + [self, on_other_day].sum(it => it.promised + it.day.elsewhere + it.covers().sum())
}

// This is if it has that many `hands` to be asked for, and that many days are `called_in`.
fn Neighbor.most_of(self, hands: Int, called_in: Int) -> Int {
  if @waiting > 0 or @is_done_with_asking { return 0 }
  if @promised == 0 { hands } else { min(hands, @owes.size - called_in) }
}

fn Neighbor.may_be_asked_for(self) -> Int { @most_of(@left_over(), @spoken_for()) }

// This is once it has been suggested for its `share`.
fn Neighbor.spare(self, share: Int) -> Int {
  if @waiting > 0 or (@promised > 0 and not @is_done_with_asking) {
    @left_over() - share
  } else {
    0
  }
}

fn Neighbor.is_listed_as_busy(self) -> Bool {
  if @could_send() == 0 { return @is_new() or @waiting > 0 }
  if @waiting > 0 {
    @covers()[1] == 0
  } else {
    @most_of(@could_send(), @promised) > 0 and @left_over() == 0
  }
}

fn Neighbor.after_move(self) -> Neighbor {
  Neighbor {
    ..self,
    promised: 0,
    waiting: @promised + @waiting + @turned_down,
    turned_down: 0,
    day: @other_day,
    other_day: @day,
  }
}

fn may_promise(need: Int, model: [Neighbor], it: Neighbor, hands: Int) -> Bool {
  others = model.filter(other => other.name != it.name)
  left = need - others.sum(other => other.promised)
  hands <= min(left, it.hands - it.day.elsewhere)
    and (hands <= it.promised
      or hands <= it.seen_asked()
      or hands <= left - others.sum(other => other.keeps()))
}

// Gives the places out one at a time, each to the oldest owed day that isn't spoken for, and
// otherwise in turn, starting with those whom Quispe will owe least.
fn share_out(places: Int, model: [Neighbor]) -> List<Int> {
  var shares = List.filled(model.size, 0)
  for _ in 0..places {
    able = Who.all.map(who => Int(who)).filter(i => shares[i] < model[i].may_be_asked_for())
    next = able.min_by(i => {
      it = model[i]
      day = it.owes.get(it.spoken_for() + shares[i]) else Int.max_value()
      (day, it.promised + shares[i], max(0, it.spoken_for() - it.owes.size))
    })

    if next is some(i) { shares[i] += 1 }
  }

  shares
}

// ## The server

fn now() -> Moment { Clock.now() }

// A fake Tx makes its ids from the time, so each gets a time of its own.
fn new_tx(user_id: Str) -> Tx {
  sim.sleep(1s)
  fake_tx(user_id, now())
}

fn post(edit db: State, host: Str, date: Date, hands: Int) -> Text {
  var tx = new_tx(host)
  details = HarvestDetails { field: "Pampa", hands }
  harvests.post(fake_user(host), edit db, edit tx, date, details, date < march(1))
}

const other_need = 9

fn post_other_fields(edit db: State) {
  for host in ["vilca", "quispe", "apaza"] {
    for day in [5, 8] { _ = post(edit db, host, march(day), other_need) }
  }
}

// The harvests that a neighbor promises to elsewhere are posted after both of these.
fn other_field(db: State, harvest_id: Text, other: Other, host: Text = "quispe") -> Text {
  ids = db.harvests.all_with_key(it => it.hosting, (host, db.harvest(harvest_id).date)).keys()
  copy ids.filter(id => id != harvest_id)[Int(other)]
}

fn village_owing(debts: [(Who, Few)]) -> State {
  var db = State {}
  for id in ["apaza", "condori", "huanca", "mamani", "quispe", "vilca"] {
    db.households.put(id, Household { details: HouseholdDetails { name: id, hands: 3 } })
    db.residents.put(id, Resident { household_id: id })
  }

  for (who, day) in debts {
    id = post(edit db, who.name, march(day - 10), 1)
    entries.record(fake_user(who.name), edit db, now(), id, "quispe", 1)
    entries.report(fake_user("quispe"), edit db, now(), id, 1)
  }

  db
}

// Takes a step on the server and then in the model, unless the server refuses it.
fn act(edit db: State, harvest_id: Text, edit it: Neighbor, deed: Deed) {
  (user, date) = (fake_user(it.name), db.harvest(harvest_id).date)
  offer = Seen.of(Offer { harvest_id, date, promised: it.promised })
  match deed {
    :is_asked(hands) => {
      occasion = Seen.of(Occasion { harvest_id, date })
      asking.ask(fake_user("quispe"), edit db, now(), occasion, it.name, hands)
      if it.is_new() { it.shown = hands }
      it.waiting = hands
    }
    :promises(hands) => {
      crews.promise(user, edit db, now(), offer, hands)
      if hands != it.promised {
        if it.waiting > 0 { it.is_done_with_asking = hands < it.promised + it.waiting }
        it = Neighbor { ..it, promised: hands, shown: hands, waiting: 0, turned_down: 0 }
      }
    }
    :declines => {
      crews.decline(user, edit db, now(), offer)
      turned_down = if it.promised > 0 { it.promised } else { it.waiting + it.turned_down }
      it = Neighbor { ..it, promised: 0, waiting: 0, turned_down, is_done_with_asking: true }
    }
    :declines_more => {
      crews.decline_more(user, edit db, now(), offer)
      expect it.promised > 0 and it.waiting > 0
      it = Neighbor { ..it, waiting: 0, is_done_with_asking: true }
    }
    :has_request_taken_back => {
      request = WaitingRequest {
        occasion: Occasion { harvest_id, date },
        household_id: it.name,
        promised: it.promised,
        hands: it.waiting,
      }

      asking.take_back(fake_user("quispe"), edit db, now(), Seen.of(request))
      turned_down = if it.promised > 0 { 0 } else { it.waiting }
      it = Neighbor { ..it, waiting: 0, turned_down, is_done_with_asking: true }
    }
    :is_asked_at(other, hands) => {
      occasion = Seen.of(Occasion { harvest_id: other_field(db, harvest_id, other), date })
      asking.ask(fake_user("quispe"), edit db, now(), occasion, it.name, hands)
      expect hands <= it.left_over()
      it.day.waiting_at[Int(other)] = hands
    }
    :declines_at(other) => {
      there = Offer { harvest_id: other_field(db, harvest_id, other), date, promised: 0 }
      crews.decline(user, edit db, now(), Seen.of(there))
      it.day.waiting_at[Int(other)] = 0
    }
    :is_asked_by(rival, other, hands) => {
      there = Occasion { harvest_id: other_field(db, harvest_id, other, host: rival.name), date }
      asking.ask(fake_user(rival.name), edit db, now(), Seen.of(there), it.name, hands)
      it.day.asked_by[Int(rival)][Int(other)] = hands
    }
    :declines_for(rival, other) => {
      there = other_field(db, harvest_id, other, host: rival.name)
      crews.decline(user, edit db, now(), Seen.of(Offer { harvest_id: there, date, promised: 0 }))
      it.day.asked_by[Int(rival)][Int(other)] = 0
    }
    :promises_elsewhere(hands) => {
      rival = Offer { harvest_id: post(edit db, "quispe", date, hands), date, promised: 0 }
      crews.promise(user, edit db, now(), Seen.of(rival), hands)
      it.day.elsewhere += hands
    }
    :is_recorded_yesterday(hands) => {
      id = post(edit db, "quispe", march(0), hands)
      entries.record(fake_user("quispe"), edit db, now(), id, it.name, hands)
      it.recorded += hands
    }
    :keeps_hands(hands) => {
      saved = db.household(it.name)
      change = Edit.of(saved, HouseholdDetails { ..saved, hands })
      it.hands = households.update(user, edit db, now(), change).hands
    }
    :posts_or_calls_off => if it.day.own_harvest.take() is some(id) {
      rescheduling.call_off(user, edit db, now(), Seen.of(Occasion { harvest_id: id, date }))
    } else {
      it.day.own_harvest = post(edit db, it.name, date, 1)
    }
    :leaves_or_returns => if it.day.absence.take() is some(id) {
      absences.remove(user, edit db, id)
    } else {
      var tx = new_tx(it.name)
      absences.add(user, edit db, edit tx, date, none)
      it.day.absence = absences.ours(user, db, now()).first_where(away => away.first == date)?.id
    }
  }
}

// The store undoes a change that's refused, so this does too.
fn is_accepted(edit db: State, harvest_id: Text, edit it: Neighbor, deed: Deed) -> Bool {
  var draft = copy db
  act(edit draft, harvest_id, edit it, deed) catch _ { return false }
  db = draft
  true
}

fn move(edit db: State, harvest_id: Text) {
  date = db.harvest(harvest_id).date
  other = if date == march(5) { march(8) } else { march(5) }
  rescheduling.move(
    fake_user("quispe"),
    edit db,
    now(),
    Seen.of(Occasion { harvest_id, date }),
    other,
  )
}

fn compare_plan(db: State, harvest_id: Text, need: Int, model: [Neighbor]) {
  plan = asking.plan(fake_user("quispe"), db, now(), harvest_id) else never
  uncovered = max(0, need - model.sum(it => it.promised + it.covers()[1]))
  expect db.crew_size(harvest_id) == model.sum(it => it.promised)
  expect plan.unasked == uncovered
  busy = model.filter(it => it.is_listed_as_busy()).map(it => it.name)
  expect plan.skipped.map(it => it.name) == ["apaza"] + busy + ["vilca"]
  shares = share_out(uncovered, model)
  for i, share in shares {
    suggested = plan.suggestions.first_where(it => it.name == model[i].name)
    expect suggested?.hands == if model[i].may_be_asked_for() > 0 { some(share) } else { none }
    if suggested is some(it) { expect it.spoken_for == min(model[i].spoken_for(), it.owes) }
  }

  spare = List.filled_by(model.size, i => (copy model[i].name, model[i].spare(shares[i])))
  left_over = uncovered - shares.sum()
  expect plan.shortfall == max(0, left_over - spare.sum(it => it.1))
  expect plan.spare.map(it => (copy it.name, it.hands))
    == spare.filter(it => left_over > 0 and it.1 > 0)

  for other in Other.all {
    there = asking.plan(fake_user("quispe"), db, now(), other_field(db, harvest_id, other))
    expect there?.unasked == other_need - model.sum(it => it.covers()[2 * Int(other)])
  }
}

fn compare_lines(db: State, harvest_id: Text, model: [Neighbor]) {
  hosts = also_asked.other_hosts(fake_user("quispe"), db, now(), harvest_id)
  for it in model {
    asked = Rival.all.map(rival => (Text(rival.name), it.day.asked_by[Int(rival)].sum()))
    expect hosts.filter_map(host => host.asked.get(it.name).map(hands => (copy host.name, hands)))
      == asked.filter(line => line.1 > 0)
  }
}

// The harvest moves after each round.
test "the plan agrees with a plain model, whatever the neighbors do" (
  need: Need,
  debts: List<(Who, Few)>,
  rounds: List<List<(Who, Deed)>>,
) {
  set_time_limit(5m)
  var db = village_owing(debts)
  var model = Who.all.map(who => Neighbor {
    name: who.name,
    owes: debts.filter(it => it.0 == who).map(it => Int(it.1)).sorted(),
  })

  post_other_fields(edit db)
  id = post(edit db, "quispe", march(5), need)
  post_other_fields(edit db)
  for round in rounds {
    for (who, deed) in round {
      (most, is_waiting) = (model[Int(who)].may_be_asked_for(), model[Int(who)].waiting > 0)
      is_allowed = deed is :promises(hands) and may_promise(need, model, model[Int(who)], hands)
      was_accepted = is_accepted(edit db, id, edit model[Int(who)], deed)
      if deed is :is_asked(hands) { expect was_accepted == (hands <= most) }
      if deed is :promises(_) { expect was_accepted == is_allowed }
      if deed is :has_request_taken_back { expect was_accepted == is_waiting }
      compare_plan(db, id, need, model)
      compare_lines(db, id, model)
    }

    move(edit db, id)
    model = model.map(it => it.after_move())
    compare_plan(db, id, need, model)
    compare_lines(db, id, model)
  }
}
