// The helpers that scenes share. Those for accounts are in account.tests and people.tests.
import calls { Edit, Seen }
import test_tabs { BrowserTab, css }
import time { Date }
import server/scenarios { TestClient }
import ../share/values { Hands, HandsOrNone, HarvestDetails, HouseholdDetails, Name }
import ./account { joined, signed_in }
import ./asking
import ./asking { WaitingRequest }
import ./crews { Offer }
import ./entries { ShownEntry }
import ./harvests { Occasion }
import ./households
import ./newcomers { Applicant }
import ./people { invited }
import ./proposals { Question }
import ./rescheduling
import ./today

// ## Households

// Someone who is signed in, and their household's id.
pub data Family { client: TestClient, id: Text }

// The first admin is a secretary too, and belongs to no household.
pub fn secretary() -> TestClient { signed_in("admin") }

pub fn household(name: Name, hands: HandsOrNone = 3) -> Family { settle(joined(name), name, hands) }

// Its one person is a secretary, and not an admin.
pub fn secretarys_household(name: Name) -> Family { settle(invited(name, :secretary).0, name) }

// The account of a household's only person.
pub fn person_of(family: Family) -> Text {
  copy family.client.send(Server.households.ours()).members[0].id
}

pub fn four_households() -> (Family, Family, Family, Family) {
  (household("Condori"), household("Huanca"), household("Mamani"), household("Quispe"))
}

pub fn settle(client: TestClient, name: Name, hands: HandsOrNone = 3) -> Family {
  secretary().send(Server.newcomers.let_in(apply(client, name, hands), none))
  Family { client, id: client.send(Server.households.ours()).id }
}

pub fn housemate(family: Family, name: Name) -> Family {
  client = joined(name)
  secretary().send(Server.newcomers.let_in(apply(client, name), family.id))
  agree_to_question(family)
  Family { client, id: family.id }
}

// What the household's home screen asks about who is in it.
pub fn questions_for(family: Family) -> List<Question> {
  copy (family.client.send(Server.today.overview()) else never).questions
}

pub fn agree_to_question(family: Family) {
  family.client.send(Server.proposals.agree(Seen.of(questions_for(family)[0])))
}

pub fn edit_household(family: Family, change: fn(edit HouseholdDetails)) {
  saved = family.client.send(Server.households.ours()).details
  var details = copy saved
  change(edit details)
  _ = family.client.send(Server.households.update(Edit.of(saved, details)))
}

pub fn rename(family: Family, name: Name) {
  edit_household(family, it => { it.name = name })
}

pub fn set_hands(family: Family, hands: HandsOrNone) {
  edit_household(family, it => { it.hands = hands })
}

// Each way of typing an apostrophe.
pub const marks = ["'", "‘", "’", "ʼ", "´", "`", "ʻ", "ꞌ", "′", "＇"]

// Asks to be let in, and returns the application as the secretary sees it.
pub fn apply(client: TestClient, name: Name, hands: HandsOrNone = 3) -> Seen<Applicant> {
  client.send(Server.newcomers.ask(HouseholdDetails { name, hands }))
  waiting = secretary().send(Server.newcomers.waiting()).map(it => it.applicant)
  person = client.send(Server.newcomers.standing()).name
  Seen.of(waiting.first_where(it => it.name == person and it.details.name == name) else never)
}

// ## Harvests

// A scene starts on `march(1)`. Days outside the month run on, so `march(0)` is February 28.
pub fn march(day: Int) -> Date {
  Date { year: 2027, month: 3, day: 1 }.plus_days(day - 1) else never
}

pub fn post_harvest(host: Family, date: Date, hands: Hands = 4, field: Name = "Pampa") -> Text {
  host.client.send(Server.harvests.post(date, HarvestDetails { field, hands }, date < march(1)))
}

pub fn occasion(family: Family, harvest_id: Text) -> Seen<Occasion> {
  date = family.client.send(Server.crews.of_harvest(harvest_id)).harvest.date
  Seen.of(Occasion { harvest_id, date })
}

pub fn move_to(host: Family, harvest_id: Text, date: Date) {
  host.client.send(Server.rescheduling.move(occasion(host, harvest_id), date))
}

pub fn call_off(host: Family, harvest_id: Text) {
  host.client.send(Server.rescheduling.call_off(occasion(host, harvest_id)))
}

pub fn page(family: Family, harvest_id: Text) -> BrowserTab {
  family.client.open_tab("/harvests/{harvest_id}")
}

// ## Crews

pub fn offer(helper: Family, harvest_id: Text) -> Seen<Offer> {
  harvest = helper.client.send(Server.crews.of_harvest(harvest_id)).harvest
  promised = harvest.our_place?.promised() else 0
  Seen.of(Offer { harvest_id, date: harvest.date, promised })
}

pub fn sign_up(helper: Family, harvest_id: Text, hands: Hands) {
  helper.client.send(Server.crews.promise(offer(helper, harvest_id), hands))
}

pub fn decline(helper: Family, harvest_id: Text) {
  helper.client.send(Server.crews.decline(offer(helper, harvest_id)))
}

// Each suggested household, with the words on its button.
pub fn suggested(tab: BrowserTab) -> List<Text> {
  (names, buttons) = (tab.texts(css(".chosen strong")), tab.texts(css(".chosen button")))
  List.filled_by(names.size, i => "{names[i]}: {buttons[i]}")
}

pub fn ask_for(host: Family, harvest_id: Text, helper: Family, hands: Hands) {
  host.client.send(Server.asking.ask(occasion(host, harvest_id), helper.id, hands))
}

// The request to `helper`, as the host sees it.
pub fn request_to(host: Family, harvest_id: Text, helper: Family) -> Seen<WaitingRequest> {
  members = host.client.send(Server.crews.of_harvest(harvest_id)).members
  place = members.first_where(member => member.household_id == helper.id)?.place.value else never
  Seen.of(WaitingRequest {
    occasion: occasion(host, harvest_id).value,
    household_id: helper.id,
    promised: place.promised(),
    hands: place.awaited(),
  })
}

pub fn take_back(host: Family, harvest_id: Text, helper: Family) {
  host.client.send(Server.asking.take_back(request_to(host, harvest_id, helper)))
}

// Mamani owes Quispe 3 days, and has promised 1 of the 3 hands that Quispe needs on March 5.
pub fn one_of_three() -> (Family, Family, Text) {
  (quispe, mamani) = (household("Quispe"), household("Mamani", hands: 4))
  work_for(quispe, host: mamani, march(-5), 3)
  id = post_harvest(quispe, march(5), hands: 3)
  sign_up(mamani, id, 1)
  (quispe, mamani, id)
}

// ## Entries

pub fn record_hands(host: Family, harvest_id: Text, helper: Family, hands: HandsOrNone) {
  host.client.send(Server.entries.record(harvest_id, helper.id, hands))
}

// The first entry that this family can see at a harvest.
pub fn entry_at(family: Family, harvest_id: Text) -> ShownEntry {
  family.client.send(Server.entries.of_harvest(harvest_id))[0]
}

pub fn reply(family: Family, harvest_id: Text, hands: HandsOrNone) {
  family.client.send(Server.entries.answer(Seen.of(entry_at(family, harvest_id).figures), hands))
}

// Enters a past day's work, which both households confirm.
pub fn work_for(helper: Family, host: Family, date: Date, hands: HandsOrNone) {
  id = post_harvest(host, date)
  record_hands(host, id, helper, hands)
  reply(helper, id, hands)
}
