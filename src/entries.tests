import tasks
import server/scenarios
import ./households
import ./main { play }
import ./newcomers
import ./rescheduling
import ./village {
  agree_to_question, apply, call_off, entry_at, household, housemate, march, occasion, post_harvest,
  record_hands, reply, secretary,
}

with scenarios

test "a day counts once the helper confirms it, and is then final" {
  play(() => {
    (quispe, mamani) = (household("Quispe"), household("Mamani"))
    id = post_harvest(quispe, march(1))
    record_hands(quispe, id, mamani, 2)
    reply(housemate(quispe, "Wilber"), id, 2)
    expect entry_at(mamani, id).status is :waiting
    reply(mamani, id, 2)
    expect entry_at(quispe, id).status is :counted
    expect reply(quispe, id, 1) fails e and e.message.contains("it's final")
    expect record_hands(quispe, id, mamani, 1) fails e and e.message.contains("already recorded")
    expect mamani.client.send(Server.entries.report(id, 3)) fails e
      and e.message.contains("already recorded")
  })
}

test "nothing is recorded before the day, for the host itself, or by anyone but the host" {
  play(() => {
    (quispe, mamani) = (household("Quispe"), household("Mamani"))
    (today, tomorrow) = (post_harvest(quispe, march(1)), post_harvest(quispe, march(2)))
    expect record_hands(quispe, tomorrow, mamani, 1) fails e
      and e.message.contains("hasn't happened")
    expect mamani.client.send(Server.entries.report(tomorrow, 1)) fails e
      and e.message.contains("hasn't happened")
    expect record_hands(quispe, today, quispe, 1) fails e
      and e.message == "Your own hands don't earn a day."
    expect record_hands(mamani, today, mamani, 1) fails e and e.kind is :forbidden
    call_off(quispe, today)
    expect record_hands(quispe, today, mamani, 1) fails e and e.message.contains("called off")
  })
}

test "a host who says that nobody came doesn't stop the helper's report" {
  play(() => {
    (quispe, mamani) = (household("Quispe"), household("Mamani"))
    id = post_harvest(quispe, march(0))
    record_hands(quispe, id, mamani, 0)
    mamani.client.send(Server.entries.report(id, 2))
    expect entry_at(quispe, id).status is :disputed
  })
}

test "neither a third household nor the secretary can confirm for the helper" {
  play(() => {
    (quispe, mamani, condori) = (household("Quispe"), household("Mamani"), household("Condori"))
    id = post_harvest(quispe, march(1))
    record_hands(quispe, id, mamani, 2)
    confirming = Server.entries.answer(Seen.of(entry_at(quispe, id).figures), 2)
    expect condori.client.send(confirming) fails e and e.kind is :not_found
    expect secretary().send(confirming) fails e and e.kind is :forbidden
    expect condori.client.send(Server.entries.of_harvest(id)).is_empty()
  })
}

test "someone who moves to the other household can't confirm their own record" {
  play(() => {
    (quispe, mamani) = (household("Quispe"), household("Mamani"))
    id = post_harvest(quispe, march(1))
    record_hands(quispe, id, mamani, 2)
    person_id = quispe.client.send(Server.households.ours()).members[0].id
    secretary().send(Server.households.take_out(quispe.id, person_id))
    agree_to_question(quispe)
    secretary().send(Server.newcomers.let_in(apply(quispe.client, "Mamani"), mamani.id))
    agree_to_question(mamani)
    expect reply(quispe, id, 2) fails e and e.message.contains("someone else has to")
  })
}

test "a host and a helper who speak at once are both heard" {
  play(() => {
    (quispe, mamani) = (household("Quispe"), household("Mamani"))
    id = post_harvest(quispe, march(1))
    simulate(only: [], () => {
      _ = tasks.map_index(2, i => {
        if i == 0 {
          record_hands(quispe, id, mamani, 2)
        } else {
          mamani.client.send(Server.entries.report(id, 2))
        }
      })
    })

    expect entry_at(quispe, id).status is :counted
  })
}

test "a helper whose screen is behind doesn't dispute by accident" {
  play(() => {
    (quispe, mamani) = (household("Quispe"), household("Mamani"))
    id = post_harvest(quispe, march(1))
    record_hands(quispe, id, mamani, 2)
    confirming = Server.entries.answer(Seen.of(entry_at(mamani, id).figures), 2)
    reply(quispe, id, 3)
    expect mamani.client.send(confirming) fails e and e.code == "changed_elsewhere"
  })
}

test "a harvest with recorded work can't be moved or called off" {
  play(() => {
    (quispe, mamani) = (household("Quispe"), household("Mamani"))
    seen = occasion(quispe, post_harvest(quispe, march(1)))
    mamani.client.send(Server.entries.report(seen.value.harvest_id, 2))
    rescheduling =
      each(Server.rescheduling.call_off(seen), Server.rescheduling.move(seen, march(9)))
    expect quispe.client.send(rescheduling) fails e
      and e.message == "Work has already been recorded at that harvest."
  })
}
