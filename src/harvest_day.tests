// A crew on the harvest's own day, when some of its entries may already have counted.
import test_tabs { css }
import server/scenarios
import ../share/values { Hands, HandsOrNone }
import ./crews
import ./main { play }
import ./village {
  Family, ask_for, decline, household, march, page, post_harvest, record_hands, reply, secretary,
  sign_up, work_for,
}

with scenarios, test_tabs

// Mamani owes Quispe 3 days, and Quispe needs 3 hands today.
fn morning(promised: Hands?) -> (Family, Family, Text) {
  (quispe, mamani, _) = (household("Quispe"), household("Mamani"), household("Condori"))
  work_for(quispe, host: mamani, march(-5), 3)
  id = post_harvest(quispe, march(1), hands: 3)
  if promised is some(hands) { sign_up(mamani, id, hands) }
  (quispe, mamani, id)
}

fn confirm(host: Family, id: Text, helper: Family, hands: HandsOrNone) {
  record_hands(host, id, helper, hands)
  reply(helper, id, hands)
}

test "a household whose day has counted isn't suggested, asked or signed up for more hands" {
  play(() => {
    promised = each(some(1), none)
    (quispe, mamani, id) = morning(promised)
    confirm(quispe, id, mamani, 1)
    expect page(quispe, id).texts(css("#suggestions strong")) == ["Condori"]
    expect ask_for(quispe, id, mamani, 1) fails e
      and e.message == "Mamani's day here is confirmed, so no more of its hands can be counted."
    expect sign_up(mamani, id, 2) fails e
      and e.message == "Your day here is confirmed, so no more of your hands can be counted."

    tab = mamani.client.open_tab("/")
    expect tab.count(css("#chances")) == 0
    tab.visit("/harvests/{id}")
    expect tab.is_visible("Your day here is confirmed, so no more of your hands can be counted.")
    expect tab.count(css("#sign-up button")) == 0
  })
}

test "a request covers no place once its household's day has counted" {
  play(() => {
    (quispe, mamani, id) = morning(promised: 1)
    ask_for(quispe, id, mamani, 2)
    record_hands(quispe, id, mamani, 1)
    tab = page(quispe, id)
    expect tab.count(css(".chosen")) == 0
    reply(mamani, id, 1)
    scenarios.wait(5s)
    expect tab.texts(css(".chosen li")) == ["Condori You're even 3 hands free Ask for 2"]
    expect mamani.client.open_tab("/").is_visible("Nothing needs your answer.")
  })
}

test "hands that have worked can't be taken back and promised again, though the others can" {
  play(() => {
    (quispe, mamani, id) = morning(promised: 3)
    confirm(quispe, id, mamani, 2)
    too_few = "Your day here is confirmed, so you can't take back hands that have worked."
    expect decline(mamani, id) fails e and e.message == too_few
    expect sign_up(mamani, id, 1) fails e and e.message == too_few

    tab = page(mamani, id)
    expect tab.texts(css("#sign-up button")) == ["Change"] and tab.value("Hands") == "2"
    tab.click("Change")
    expect sign_up(mamani, post_harvest(quispe, march(1)), 2) fails e
      and e.message == "Your household has only 1 hand free that day."
  })
}

test "a household that agrees that nobody came can still back out" {
  play(() => {
    (quispe, mamani, id) = morning(promised: 3)
    confirm(quispe, id, mamani, 0)
    page(mamani, id).click("We can't come")
    expect page(quispe, id).texts(css("#suggestions strong")) == ["Condori"]
  })
}

test "a request where the day has counted leaves its hands for the host's other field" {
  play(() => {
    (quispe, mamani, id) = morning(promised: 1)
    loma = post_harvest(quispe, march(1), field: "Loma")
    ask_for(quispe, id, mamani, 2)
    expect ask_for(quispe, loma, mamani, 1) fails e and e.message.contains("at your other fields")
    confirm(quispe, id, mamani, 1)
    ask_for(quispe, loma, mamani, 2)
  })
}

// ## Requests that were never answered

test "a household that came without answering isn't asked for an answer once its day has counted" {
  play(() => {
    (quispe, mamani, id) = morning(promised: none)
    ask_for(quispe, id, mamani, 2)
    confirm(quispe, id, mamani, 2)
    expect mamani.client.open_tab("/").is_visible("Nothing needs your answer.")
  })
}

// Whether any screen of theirs that shows the harvest has a word about a request.
fn sees_request(client: scenarios.TestClient, id: Text) -> Bool {
  ["/", "/harvests", "/harvests/{id}"].any(address => {
    text = client.open_tab(address).screen()
    ["asking for you", "You're asked", "asks you for", "Asked for", "We can't send more"].any(
      words => text.contains(words)
    )
  })
}

test "both households see any request until its day has counted, and outsiders see no change" {
  play(() => {
    (quispe, mamani, id) = morning(promised: each(none, some(1)))
    ask_for(quispe, id, mamani, 2)
    outsiders = [household("Huanca").client, secretary()]
    earlier = outsiders.map(it => it.send(Server.crews.of_harvest(id)))
    hands: HandsOrNone = each(0, 1, 3)
    record_hands(quispe, id, mamani, hands)
    expect sees_request(quispe.client, id) and sees_request(mamani.client, id)

    reply(mamani, id, hands)
    expect not sees_request(quispe.client, id) and not sees_request(mamani.client, id)
    expect outsiders.map(it => it.send(Server.crews.of_harvest(id))) == earlier
  })
}
