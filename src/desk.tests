import server/scenarios { TestClient }
import ./main { play }
import ./people { invited }
import ./village {
  Family, agree_to_question, entry_at, household, housemate, march, post_harvest, record_hands,
  reply, secretary, settle,
}
import ./households

with scenarios

fn correct_to(
  client: TestClient,
  host: Family,
  id: Text,
  hands: HandsOrNone,
  note: Note = "I asked the crew.",
) {
  client.send(Server.desk.correct(Seen.of(entry_at(host, id).figures), hands, note))
}

test "a corrected day counts only once both households have confirmed it" {
  play(() => {
    (quispe, mamani) = (household("Quispe"), household("Mamani"))
    id = post_harvest(quispe, march(1))
    record_hands(quispe, id, mamani, 1)
    expect correct_to(secretary(), quispe, id, 2) fails e
      and e.message == "That entry isn't in dispute."
    reply(mamani, id, 3)
    expect correct_to(secretary(), quispe, id, 2, " ") fails e
      and e.message == "Tell both households why."
    correct_to(secretary(), quispe, id, 2)
    reply(mamani, id, 2)
    expect entry_at(quispe, id).status is :corrected
    reply(quispe, id, 2)
    expect entry_at(quispe, id).status is :counted
    expect secretary().send(Server.desk.open_entries()).is_empty()
    expect correct_to(secretary(), quispe, id, 3) fails e
      and e.message == "That entry isn't in dispute."
  })
}

test "neither a neighbor nor a secretary with a stake in it can correct an entry" {
  play(() => {
    (ticona, mamani) = (settle(invited("ticona", :secretary).0, "Ticona"), household("Mamani"))
    id = post_harvest(mamani, march(1))
    record_hands(mamani, id, ticona, 1)
    reply(ticona, id, 3)
    expect not ticona.client.send(Server.desk.open_entries())[0].may_correct
    expect correct_to(ticona.client, mamani, id, 3) fails e
      and e.message.contains("another secretary")
    expect correct_to(mamani.client, mamani, id, 1) fails e and e.kind is :forbidden
    expect mamani.client.send(Server.desk.open_entries()) fails e and e.kind is :forbidden
  })
}

test "a secretary can't step out of their household to correct its dispute" {
  play(() => {
    (client, person_id) = invited("ticona", :secretary)
    (ticona, mamani) = (settle(client, "Ticona"), household("Mamani"))
    id = post_harvest(mamani, march(1))
    record_hands(mamani, id, ticona, 1)
    reply(housemate(ticona, "Wilber"), id, 3)
    expect ticona.client.send(Server.households.take_out(ticona.id, person_id)) fails e
      and e.message == "Another secretary has to take you out of your household."
    expect correct_to(ticona.client, mamani, id, 3) fails e and e.kind is :forbidden
  })
}

test "a secretary who spoke in a dispute can't correct it after leaving that household" {
  play(() => {
    (client, person_id) = invited("ticona", :secretary)
    (ticona, mamani) = (settle(client, "Ticona"), household("Mamani"))
    (host, helper) = each((copy ticona, copy mamani), (copy mamani, copy ticona))
    id = post_harvest(host, march(1))
    record_hands(host, id, helper, 1)
    reply(helper, id, 3)
    secretary().send(Server.households.take_out(ticona.id, person_id))
    agree_to_question(ticona)
    expect not ticona.client.send(Server.desk.open_entries())[0].may_correct
    expect correct_to(ticona.client, mamani, id, 3) fails e
      and e.message.contains("another secretary")
    correct_to(secretary(), mamani, id, 2)
  })
}
