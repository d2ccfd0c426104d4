// Helpers that set a village up for a scene.
import calls { Seen }
import server/scenarios { TestClient }
import ../share/values { HandsOrNone, HouseholdDetails, Name }
import ./account { joined, signed_in }
import ./newcomers { Applicant }
import ./households

// Someone who is signed in, and their household's id.
pub data Family { client: TestClient, id: Text }

// The first admin is a secretary too, and belongs to no household.
pub fn secretary() -> TestClient { signed_in("admin") }

pub fn household(name: Name, hands: HandsOrNone = 3) -> Family { settle(joined(name), name, hands) }

pub fn settle(client: TestClient, name: Name, hands: HandsOrNone = 3) -> Family {
  secretary().send(Server.newcomers.let_in(apply(client, name, hands), none))
  Family { client, id: client.send(Server.households.ours()).id }
}

pub fn housemate(family: Family, name: Name) -> Family {
  client = joined(name)
  secretary().send(Server.newcomers.let_in(apply(client, name), family.id))
  Family { client, id: family.id }
}

// Asks to be let in, and returns the request as the secretary sees it.
pub fn apply(client: TestClient, name: Name, hands: HandsOrNone = 3) -> Seen<Applicant> {
  client.send(Server.newcomers.ask(HouseholdDetails { name, hands }))
  waiting = secretary().send(Server.newcomers.waiting()).map(it => it.applicant)
  Seen.of(waiting.first_where(it => it.details.name == name) else never)
}
