import tasks
import test_tabs { css }
import server/scenarios
import ./book
import ./crews
import ./desk
import ./entries
import ./main { play }
import ./village {
  ask_for, entry_at, household, march, move_to, occasion, offer, page, post_harvest, record_hands,
  reply, secretary, sign_up,
}

with scenarios, test_tabs

test "moving a harvest frees its crew and asks them again, and a late promise doesn't follow it" {
  play(() => {
    (quispe, mamani) = (household("Quispe"), household("Mamani"))
    id = post_harvest(quispe, march(5))
    old_date = offer(mamani, id)
    sign_up(mamani, id, 3)
    tab = page(quispe, id)
    tab.click("Change date")
    tab.type("New date", "2027-03-08")
    tab.click("Move it")
    expect tab.is_visible("Hosted by Quispe · Monday, March 8, 2027")
    expect tab.texts(css("#crew .badge")) == ["Asked for 3"] and tab.is_visible("0 of 4 hands")
    expect mamani.client.open_tab("/").is_visible("Moved from Mar 5, 2027")

    expect mamani.client.send(Server.crews.promise(old_date, 1)) fails e
      and e.message == "That harvest has moved to another date."
    sign_up(mamani, post_harvest(quispe, march(5)), 3)
    sign_up(mamani, id, 3)
  })
}

test "calling a harvest off frees its crew and closes it" {
  play(() => {
    (quispe, mamani) = (household("Quispe"), household("Mamani"))
    id = post_harvest(quispe, march(5))
    sign_up(mamani, id, 3)
    tab = page(quispe, id)
    tab.click("Call off")
    tab.click("Call it off")
    expect tab.is_visible("This harvest has been called off.")
    expect sign_up(mamani, id, 1) fails e and e.message == "That harvest has been called off."
    expect move_to(quispe, id, march(9)) fails e
      and e.message == "That harvest has been called off."
    sign_up(mamani, post_harvest(quispe, march(5)), 3)
  })
}

test "only the host reschedules, and not into the past" {
  play(() => {
    (quispe, mamani) = (household("Quispe"), household("Mamani"))
    seen = occasion(quispe, post_harvest(quispe, march(5)))
    expect mamani.client.send(Server.rescheduling.call_off(seen)) fails e and e.kind is :forbidden
    expect mamani.client.send(Server.rescheduling.move(seen, march(9))) fails e
      and e.kind is :forbidden
    expect quispe.client.send(Server.rescheduling.move(seen, march(0))) fails e
      and e.message == "That date has already passed."
  })
}

// ## The end of a harvest's day

// A scene starts at 05:00 on March 1, village time.
const until_midnight = 19h

test "once its day has ended, a harvest can't be moved or called off, and a helper can report" {
  play(() => {
    (quispe, mamani) = (household("Quispe"), household("Mamani"))
    id = post_harvest(quispe, march(1))
    sign_up(mamani, id, 2)
    scenarios.wait(until_midnight + 30m)
    seen = occasion(quispe, id)
    for call in [Server.rescheduling.call_off(seen), Server.rescheduling.move(seen, march(9))] {
      expect quispe.client.send(call) fails e and e.message == "That harvest's date has passed."
    }

    tab = page(quispe, id)
    expect tab.is_visible("Who came?")
    expect not tab.is_visible("Change date") and not tab.is_visible("Call off")

    mamani.client.send(Server.entries.report(id, 2))
    expect entry_at(quispe, id).status is :waiting and entry_at(quispe, id).put_to_us == 2
  })
}

test "a harvest that's posted as having already happened can't be moved or called off" {
  play(() => {
    quispe = household("Quispe")
    seen = occasion(quispe, post_harvest(quispe, march(0)))
    call = each(Server.rescheduling.call_off(seen), Server.rescheduling.move(seen, march(9)))
    expect quispe.client.send(call) fails e and e.message == "That harvest's date has passed."
    household("Mamani").client.send(Server.entries.report(seen.value.harvest_id, 2))
    expect quispe.client.send(call) fails e and e.message == "That harvest's date has passed."
  })
}

test "a harvest can still be moved late on its own day" {
  play(() => {
    (quispe, mamani) = (household("Quispe"), household("Mamani"))
    id = post_harvest(quispe, march(1))
    sign_up(mamani, id, 2)
    scenarios.wait(until_midnight - 30m)
    tab = page(quispe, id)
    expect tab.is_visible("Call off")
    tab.click("Change date")
    tab.type("New date", "2027-03-04")
    tab.click("Move it")
    expect tab.is_visible("Hosted by Quispe · Thursday, March 4, 2027")
    expect page(mamani, id).is_visible("Quispe asks you for 2 hands")
  })
}

// ## Entries in which nobody came

test "entries in which nobody came go with a move, and the day can be worked on the new date" {
  play(() => {
    (quispe, mamani, condori) = (household("Quispe"), household("Mamani"), household("Condori"))
    id = post_harvest(quispe, march(1))
    mamani.client.send(Server.entries.report(id, 2))
    record_hands(quispe, id, mamani, 0)
    moving = Server.rescheduling.move(occasion(quispe, id), march(3))
    expect quispe.client.send(moving) fails e
      and e.message == "Work has already been recorded at that harvest."

    reply(mamani, id, 0)
    record_hands(quispe, id, condori, 0)
    expect quispe.client.send(moving) succeeds
    expect quispe.client.send(Server.entries.of_harvest(id)).is_empty()
    expect secretary().send(Server.desk.open_entries()).is_empty()
    ask_for(quispe, id, condori, 1)

    scenarios.wait(48h)
    sign_up(mamani, id, 2)
    record_hands(quispe, id, mamani, 2)
    reply(mamani, id, 2)
    expect quispe.client.send(Server.book.with_neighbor(mamani.id)).tally.we_owe
      == [march(3), march(3)]
  })
}

test "a host who has recorded that nobody came still has the buttons to move and call off" {
  play(() => {
    (quispe, mamani) = (household("Quispe"), household("Mamani"))
    id = post_harvest(quispe, march(1))
    sign_up(mamani, id, 2)
    record_hands(quispe, id, mamani, 0)
    tab = page(quispe, id)
    expect tab.is_visible("Change date")
    tab.click("Call off")
    tab.click("Call it off")
    expect tab.is_visible("This harvest has been called off.")
    expect mamani.client.open_tab("/").is_visible("Nothing needs your answer.")
  })
}

test "a crew whose entries say that nobody came is asked again, and the others keep their entries" {
  play(() => {
    (quispe, mamani) = (household("Quispe"), household("Mamani"))
    (id, loma) = (post_harvest(quispe, march(1)), post_harvest(quispe, march(1), field: "Loma"))
    sign_up(mamani, id, 2)
    for harvest_id in [id, loma] {
      record_hands(quispe, harvest_id, mamani, 0)
      reply(mamani, harvest_id, 0)
    }

    move_to(quispe, id, march(3))
    expect entry_at(mamani, loma).status is :counted
    expect mamani.client.open_tab("/").texts(css("#asked .badge")) == ["You're asked"]
    sign_up(mamani, id, 3)
  })
}

test "a secretary's number doesn't stop a move once both households say that nobody came" {
  play(() => {
    (quispe, mamani) = (household("Quispe"), household("Mamani"))
    id = post_harvest(quispe, march(1))
    record_hands(quispe, id, mamani, 2)
    reply(mamani, id, 0)
    secretary().send(Server.desk.correct(Seen.of(entry_at(quispe, id).figures), 1, "I saw one."))
    moving = Server.rescheduling.move(occasion(quispe, id), march(3))
    expect quispe.client.send(moving) fails e and e.message.contains("already been recorded")
    reply(quispe, id, 0)
    quispe.client.send(moving)
  })
}

test "of a move and a report at once, just the first is taken" {
  play(() => {
    (quispe, mamani) = (household("Quispe"), household("Mamani"))
    id = post_harvest(quispe, march(1))
    record_hands(quispe, id, mamani, 0)
    moving = Server.rescheduling.move(occasion(quispe, id), march(3))
    simulate(only: [], () => {
      replies = tasks.map_index(2, i => {
        if i == 0 {
          mamani.client.post_call(Server.entries.report(id, 2))
        } else {
          quispe.client.post_call(moving)
        }
      })

      expect replies.map(it => it.status()).sorted() == [200, 400]
      kept = quispe.client.send(Server.entries.of_harvest(id))
      expect kept.size == if replies[0].status() == 200 { 1 } else { 0 }
    })
  })
}

test "an answer about the old date doesn't confirm an entry for the new one" {
  play(() => {
    (quispe, mamani) = (household("Quispe"), household("Mamani"))
    id = post_harvest(quispe, march(1))
    record_hands(quispe, id, mamani, 0)
    confirming = Server.entries.answer(Seen.of(entry_at(mamani, id).figures), 0)
    move_to(quispe, id, march(2))
    scenarios.wait(24h)
    record_hands(quispe, id, mamani, 0)
    expect mamani.client.send(confirming) fails e and e.code == "changed_elsewhere"
  })
}
