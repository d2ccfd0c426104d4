// What the server saves, and the rules that it follows. Rows are held in memory, and each change is
// synced to a log on disk before the reply is sent.
import time { Date }
import server/members
import server/private_rows { Private }
import server/saved_state
import server/store
import ../share/names { reading_of }
import ../share/values { HouseholdDetails }
import ./entry { Entry }
import ./entry_rules
import ./roles { Role }
import ./rows {
  Absence, Application, EntryIndexes, Harvest, HarvestIndexes, Household, HouseholdIndexes, More,
  Place, Proposal, Resident, ResidentIndexes,
}
import ./rules

// A form shows the message that follows each `where`.
pub type UserName = Text
  where not it.is_blank() and it.char_count() <= 100, "Enter a name of up to 100 characters."

pub type State {
  // By user id. Show these to others, and not email addresses.
  pub names: store.Table<Text, UserName> = store.Table(),
  pub households: store.Table<Text, Household, store.InMemory, HouseholdIndexes> = store.Table(),
  pub absences: store.Table<(Text, Text), Absence> = store.Table(),  // by household and id

  // These three are by user id.
  pub residents: store.Table<Text, Resident, store.InMemory, ResidentIndexes> = store.Table(),
  pub applications: store.Table<Text, Application> = store.Table(),
  pub proposals: store.Table<Text, Proposal> = store.Table(),

  pub harvests: store.Table<Text, Harvest, store.InMemory, HarvestIndexes> = store.Table(),
  pub places: store.Table<(Text, Text), Place> = store.Table(),  // by harvest and household

  // The hands that `places` promise, by household and date, and by harvest.
  pub promised: store.Table<(Text, Date), Size> = store.Table(),
  pub crew_sizes: store.Table<Text, Size> = store.Table(),

  // By harvest and helper. Who owes whom is between those two households, so these are private.
  pub entries: store.Table<(Text, Text), Private<Entry>, store.InMemory, EntryIndexes> =
    store.Table(),
}

// The table of applications keeps the name that it was first saved under.
pub State is store.Tables { applications as "requests" }

pub fn State.household_of(self, user_id: Str) -> Text? {
  // The rules and the mutations both call this, so only this claim would notice a mistake in it.
  claim result == @residents.row(user_id)?.household_id

  @residents.get(user_id)?.household_id
}

pub fn State.household(self, id: Str) -> HouseholdDetails {
  @households.get(id)?.details else panic("a household is never removed")
}

pub fn State.households_named(self, name: Str) -> List<Text> {
  @households.all_with_key(it => it.reading, reading_of(name)).keys()
}

pub fn State.harvest(self, id: Str) -> Harvest {
  @harvests.get(id) else panic("a harvest is never removed")
}

pub fn State.crew_size(self, harvest_id: Str) -> Int { @crew_sizes.get(harvest_id) else 0 }

pub fn State.open_places(self, harvest_id: Str) -> Int {
  claim @harvests.row(harvest_id) is some(harvest)
    and result == harvest.details.hands - (@crew_sizes.row(harvest_id) else 0)

  @harvest(harvest_id).details.hands - @crew_size(harvest_id)
}

pub fn State.promised_on(self, household_id: Str, date: Date) -> Int {
  @promised.get((household_id, date)) else 0
}

pub fn State.free_hands(self, household_id: Str, date: Date) -> Int {
  claim result == @unpromised_hands(household_id, date)

  @household(household_id).hands - @promised_on(household_id, date)
}

// Only a household's promises for that very date take its hands.
pub spec fn State.unpromised_hands(self, household_id: Str, date: Date) -> Int {
  (@households.row(household_id)?.details.hands else 0)
    - (@promised.row((household_id, date)) else 0)
}

// The first date, from `today` on, for which the household has promised more than `hands`.
pub fn State.first_date_over(self, household_id: Text, hands: Int, today: Date) -> Date? {
  claim if result is none {
    every date: Date {
      date < today or (@promised.row((household_id, date)) else 0) <= max(0, hands)
    }
  }

  totals = @promised.all().under(household_id).to_list()
  totals.first_where(((key, total)) => key.1 >= today and total > hands).map(((key, _)) => key.1)
}

// Saves a place, and keeps the totals in step with it.
pub fn State.put_place(edit self, place: Place) {
  key = (place.harvest_id, place.household_id)
  if @places.get(key) is some(earlier) { @add_to_totals(earlier, -earlier.promised()) }
  @add_to_totals(place, place.promised())
  @places.put(key, place)
}

// Opens or ends a request for more hands, and leaves the promise as it is.
pub fn State.set_more(edit self, harvest_id: Text, household_id: Text, more: More) {
  @put_place(Place { ..@saved_place(harvest_id, household_id), more })
}

pub fn State.take_request_back(edit self, harvest_id: Text, household_id: Text) {
  @put_place(@saved_place(harvest_id, household_id).taken_back())
}

fn State.saved_place(self, harvest_id: Text, household_id: Text) -> Place {
  key = (harvest_id, household_id)
  place = @places.get(key) else panic("the caller has found this place")
  if (place.harvest_id, place.household_id) != key or place.date != @harvest(harvest_id).date {
    panic("a place is saved under its own key, with its harvest's date")
  }

  place
}

fn State.add_to_totals(edit self, place: Place, hands: Int) {
  Place { harvest_id, household_id, date, .. } = place
  @promised.put((household_id, date), @promised_on(household_id, date) + hands)
  @crew_sizes.put(harvest_id, @crew_size(harvest_id) + hands)
}

pub const database = saved_state.Database<State>.new()

// Users sign in with an email address that they've shown is theirs. Their session is in a cookie.
pub const store_options: saved_state.Options = saved_state.Options {
  members: members.Options {
    token_transport: :cookie,
    names: :confirmed_emails,
    // So that an admin who leaves can be removed by another. Any admin can then demote or disable
    // the rest, so say that in your README.
    top_role: Role.admin.rank(),
  },
}

pub State is saved_state.Stored {
  keeps_members = true
  keeps_jobs = true
  staff_role = Role.secretary.rank()  // The lowest rank for an export that takes `Staff`.

  // This runs after every change, whichever mutation, job or sign-up made it. If a rule is broken,
  // nothing is saved.
  fn rules(before: State, after: State, edit tx: saved_state.Tx) {
    tx.guard_rule(
      "only a secretary can set someone else's name",
      rules.names_are_own(before, after, tx),
    )

    kept_residents = tx.keeps_rule(
      "nobody joins or leaves a household on the word of one outsider",
      rules.joining_and_leaving_are_agreed(before, after, tx),
    )
    proved require kept_residents

    kept_proposals = tx.keeps_rule(
      "only a secretary proposes, in their own name, and only those concerned end a proposal",
      rules.proposals_are_secretaries(before, after, tx),
    )
    proved require kept_proposals

    kept_subjects = tx.keeps_rule(
      "a proposal ends when its person's application or household changes",
      rules.proposals_are_current(before, after),
    )
    proved require kept_subjects

    kept_secretaries = tx.keeps_rule(
      "nobody lets themselves into a household that's already here",
      rules.nobody_lets_themselves_in(before, after, tx),
    )
    proved require kept_secretaries

    kept_stakes = tx.keeps_rule(
      "nobody takes themselves out of their household, unless a secretary has proposed it",
      rules.nobody_takes_themselves_out(before, after, tx),
    )
    proved require kept_stakes

    kept_households = tx.keeps_rule(
      "a secretary adds a household, only its own people change it, and nobody removes it",
      rules.households_are_own(before, after, tx),
    )
    proved require kept_households

    kept_absences = tx.keeps_rule(
      "only a household sets its days away",
      rules.absences_are_own(before, after, tx),
    )
    proved require kept_absences

    kept_harvests = tx.keeps_rule(
      "only its host posts or changes a harvest, and nobody removes it",
      rules.harvests_are_hosts(before, after, tx),
    )
    proved require kept_harvests

    kept_past = tx.keeps_rule(
      "a harvest never changes once its day has ended",
      rules.past_harvests_are_final(before, after, tx),
    )
    proved require kept_past

    kept_worked = tx.keeps_rule(
      "no entry stays at a harvest that's moved or called off",
      rules.rescheduling_leaves_no_entry(before, after),
    )
    proved require kept_worked

    kept_call_offs = tx.keeps_rule(
      "calling a harvest off is final, and frees its whole crew",
      rules.calling_off_is_final(before, after),
    )
    proved require kept_call_offs

    kept_answers = tx.keeps_rule(
      "only a household itself promises its hands",
      rules.answers_are_own(before, after, tx),
    )
    proved require kept_answers

    kept_promises = tx.keeps_rule(
      "a promise stands until its household changes it, or the harvest is moved or called off",
      rules.promises_stand(before, after, tx),
    )
    proved require kept_promises

    kept_numbers = tx.keeps_rule(
      "the hands that the village sees in a place change only by a promise",
      rules.only_promises_set_hands(before, after, tx),
    )
    proved require kept_numbers

    kept_past_crews = tx.keeps_rule(
      "a crew never changes once its day has ended",
      rules.past_crews_are_final(before, after, tx),
    )
    proved require kept_past_crews

    kept_counted = tx.keeps_rule(
      "a household whose day has counted is asked for no more, and keeps the hands that worked",
      places_fit_counted_days(before, after),
    )
    proved require kept_counted

    kept_dates = tx.keeps_rule(
      "a promise is for its harvest's date, and never follows it to another",
      rules.promises_keep_their_date(before, after),
    )
    proved require kept_dates

    kept_requests = tx.keeps_rule(
      "a request is for its harvest's date, and moves with it",
      rules.places_have_harvests_date(before, after),
    )
    proved require kept_requests

    kept_hands = tx.keeps_rule(
      "no household promises more hands on one date than it has",
      rules.promises_fit_households(before, after, tx),
    )
    proved require kept_hands

    kept_crews = tx.keeps_rule(
      "no crew has more hands than its host asked for",
      rules.crews_fit_harvests(before, after),
    )
    proved require kept_crews

    kept_places = tx.keeps_rule(
      "no household takes a place that's kept for another, beyond what it was asked for",
      rules.promises_leave_kept_places(before, after, tx),
    )
    proved require kept_places

    kept_words = tx.keeps_rule(
      "nobody confirms for another household, or for both",
      all_entries(
        before,
        after,
        (was, now) => entry_rules.each_side_speaks_for_itself(before, tx, was, now),
      ),
    )
    proved require kept_words

    kept_days = tx.keeps_rule(
      "a day that has counted is final",
      all_entries(before, after, entry_rules.confirmed_days_are_final),
    )
    proved require kept_days

    kept_entries = tx.keeps_rule(
      "an entry is only removed if nobody came, and its harvest is moved or called off",
      only_empty_entries_go(before, after),
    )
    proved require kept_entries

    kept_time = tx.keeps_rule(
      "work is only recorded at a harvest whose date has come",
      all_entries(before, after, (was, now) => entry_rules.work_has_happened(before, tx, was, now)),
    )
    proved require kept_time

    kept_work = tx.keeps_rule(
      "no work is recorded at a harvest that's called off",
      all_entries(before, after, (was, now) => entry_rules.harvest_went_ahead(after, was, now)),
    )
    proved require kept_work

    kept_sides = tx.keeps_rule(
      "a host is never its own helper",
      rules.hosts_stay_out_of_crews(before, after)
        and all_entries(before, after, entry_rules.has_two_households),
    )
    proved require kept_sides

    kept_keys = tx.keeps_rule(
      "a helper has just one entry at each harvest",
      entries_have_own_keys(before, after),
    )
    proved require kept_keys

    kept_corrections = tx.keeps_rule(
      "only an impartial secretary corrects an entry, and only in a dispute",
      all_entries(
        before,
        after,
        (was, now) => entry_rules.correction_is_impartial(before, tx, was, now),
      ),
    )
    proved require kept_corrections

    if not tx.skips_proof {
      proved require rules.totals_follow(before, after)
      proved require if rules.crews_are_in_place(before) { rules.crews_are_in_place(after) }
      proved require if rules.entries_are_in_place(before) { rules.entries_are_in_place(after) }
    }
  }

  fn invariants(before: State, after: State, edit checks: saved_state.Checks) {
    checks.guard_rule("the totals are the sums of the promises", rules.totals_add_up(before, after))
  }
}

// Whether every entry that has been added or edited passes `rule`.
fn all_entries(before: State, after: State, rule: fn(Entry?, Entry) -> Bool) -> Bool {
  after.entries.all_changes(before.entries, (_, was, now) => {
    now is none or (opened(now) is some(entry) and rule(opened(was), entry))
  })
}

fn only_empty_entries_go(before: State, after: State) -> Bool {
  after.entries.all_changes(before.entries, (key, was, now) => {
    now is not none
      or (opened(was) is some(entry) and entry_rules.may_be_removed(before, after, key.0, entry))
  })
}

// A second entry for the same work, under another key, would count its days twice.
fn entries_have_own_keys(before: State, after: State) -> Bool {
  after.entries.all_changes(before.entries, (key, _, now) => {
    now is none or (opened(now) is some(entry) and key == (entry.harvest_id, entry.helper_id))
  })
}

fn places_fit_counted_days(before: State, after: State) -> Bool {
  after.places.all_changes(before.places, (key, was, now) => {
    worked = opened(after.entries.get(key))?.counted_days() else return true
    rules.place_fits_counted_day(worked, was, now)
  })
}

fn opened(row: Private<Entry>?) -> Entry? {
  stored = try row
  stored.read(private_rows.read_as(stored.owner))
}
