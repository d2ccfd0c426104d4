import tasks
import test_tabs { BrowserTab, css }
import time { Date }
import server/scenarios
import ./crews
import ./main { play }
import ./rescheduling
import ./village {
  Family, ask_for, call_off, decline, four_households, household, march, move_to, occasion, offer,
  one_of_three, page, post_harvest, record_hands, secretary, sign_up, suggested, work_for,
}

with scenarios, test_tabs

test "the host is shown the oldest unreturned days first, and who is busy" {
  play(() => {
    (quispe, apaza, condori) = (household("Quispe"), household("Apaza"), household("Condori"))
    (huanca, mamani, ticona) = (household("Huanca"), household("Mamani"), household("Ticona"))
    (vilca, yucra) = (household("Vilca"), household("Yucra"))
    work_for(quispe, host: huanca, march(-25), 1)
    work_for(quispe, host: condori, march(-20), 1)
    work_for(condori, host: quispe, march(-19), 1)
    work_for(quispe, host: mamani, march(-10), 3)
    work_for(quispe, host: condori, march(-5), 3)
    record_hands(apaza, post_harvest(apaza, march(-27)), quispe, 3)

    huanca.client.send(Server.absences.add(march(5), march(5)))
    condori.client.send(Server.absences.add(march(6), march(9)))
    rival = post_harvest(ticona, march(5))
    sign_up(vilca, rival, 3)
    sign_up(mamani, rival, 1)
    id = post_harvest(quispe, march(5), hands: 4)
    sign_up(yucra, id, 1)

    tab = page(quispe, id)
    expect tab.texts(css(".chosen li")) == [
      "Mamani Owes you 3 days, since Feb 18, 2027 2 hands free Ask for 2",
      "Condori Owes you 3 days, since Feb 23, 2027 3 hands free Ask for 1",
    ]
    expect tab.is_visible("Also free that day (1)")
    expect tab.texts(css(".skipped p")) == [
      "Huanca is away, and still owes you 1 day.",
      "Ticona has its own harvest.",
      "Vilca has no hands free.",
    ]

    tab.click("Ask them all")
    expect tab.texts(css("#crew .badge")) == ["Promised 1", "Asked for 1", "Asked for 2"]
    expect tab.count(css(".chosen li")) == 0

    decline(mamani, id)
    scenarios.wait(5s)
    expect tab.texts(css(".chosen li")) == ["Apaza You're even 3 hands free Ask for 2"]
  })
}

test "a household whose harvest is called off is free again, and a shortfall is shown" {
  play(() => {
    (quispe, mamani) = (household("Quispe"), household("Mamani"))
    call_off(mamani, post_harvest(mamani, march(5)))
    tab = page(quispe, post_harvest(quispe, march(5), hands: 5))
    tab.click("Ask for 3 from Mamani")
    expect tab.has_text(css(".alert"), "The village is 2 hands short that day.")
  })
}

test "only the host asks, and not someone who has become busy or has signed up" {
  play(() => {
    (quispe, mamani) = (household("Quispe"), household("Mamani"))
    id = post_harvest(quispe, march(5))
    asking = Server.asking.ask(occasion(quispe, id), mamani.id, 2)
    expect mamani.client.send(Server.asking.plan(id)) is none
    expect mamani.client.send(asking) fails e and e.kind is :forbidden
    sign_up(mamani, post_harvest(quispe, march(5)), 2)
    expect quispe.client.send(asking) fails e and e.message.contains("that many hands")
    _ = post_harvest(mamani, march(5))
    expect quispe.client.send(asking) fails e
      and e.message == "Mamani has its own harvest that day."
    sign_up(mamani, id, 1)
    expect quispe.client.send(asking) fails e and e.message.contains("has answered")
  })
}

test "a debt is dated from its oldest day, and those whom the host owes are asked last" {
  play(() => {
    (quispe, apaza, mamani, _) =
      (household("Quispe"), household("Apaza"), household("Mamani"), household("Yucra"))
    work_for(quispe, host: mamani, march(-2), 1)
    work_for(quispe, host: mamani, march(-20), 1)
    work_for(apaza, host: quispe, march(-1), 1)
    tab = page(quispe, post_harvest(quispe, march(5), hands: 5))
    expect tab.texts(css(".chosen li")) == [
      "Mamani Owes you 2 days, since Feb 8, 2027 3 hands free Ask for 2",
      "Yucra You're even 3 hands free Ask for 2",
      "Apaza You already owe them 1 day 3 hands free Ask for 1",
    ]
    tab.click("Ayni book")
    expect tab.texts(css("tbody td"))[..4] == ["Mamani", "2 days", "–", "Feb 8, 2027"]
  })
}

test "a household with no hands is busy and can't promise any, but can still host" {
  play(() => {
    (_, _, _, quispe) = four_households()
    yucra = household("Yucra", hands: 0)
    id = post_harvest(quispe, march(6), hands: 3)
    expect page(quispe, id).texts(css(".skipped p")) == ["Yucra has no hands free."]
    expect sign_up(yucra, id, 1) fails e
      and e.message == "Your household has no hands free that day."
    expect suggested(page(yucra, post_harvest(yucra, march(8), hands: 3)))
      == ["Condori: Ask for 1", "Huanca: Ask for 1", "Mamani: Ask for 1"]
  })
}

// ## Requests that are waiting

fn has_asked_enough(tab: BrowserTab) -> Bool {
  tab.screen().contains("You've asked for enough hands.")
}

test "a request covers no place while its household is busy, and covers them again once it's free" {
  play(() => {
    (condori, _, mamani, quispe) = four_households()
    work_for(quispe, host: condori, march(-5), 2)
    id = post_harvest(quispe, march(5), hands: 3)
    sign_up(mamani, id, 3)
    own = post_harvest(mamani, march(8))
    move_to(quispe, id, march(8))
    tab = page(quispe, id)
    expect not has_asked_enough(tab)
    expect suggested(tab) == ["Condori: Ask for 2", "Huanca: Ask for 1"]
    expect tab.texts(css(".skipped p")) == ["Mamani has its own harvest."]
    expect mamani.client.open_tab("/").has_text(css("#asked"), "Moved from Mar 5, 2027")

    call_off(mamani, own)
    scenarios.wait(5s)
    expect has_asked_enough(tab) and suggested(tab).is_empty() and tab.count(css(".skipped")) == 0
  })
}

test "a request covers only the hands that its household hasn't promised elsewhere" {
  play(() => {
    (condori, huanca, mamani, quispe) = four_households()
    work_for(quispe, host: condori, march(-5), 2)
    id = post_harvest(quispe, march(5), hands: 3)
    ask_for(quispe, id, mamani, 3)
    rival = post_harvest(huanca, march(5), hands: 4)
    sign_up(mamani, rival, 2)
    tab = page(quispe, id)
    expect suggested(tab) == ["Condori: Ask for 2"]

    sign_up(mamani, rival, 3)
    scenarios.wait(5s)
    expect suggested(tab) == ["Condori: Ask for 3"]
    expect tab.texts(css(".skipped p"))
      == ["Huanca has its own harvest.", "Mamani has no hands free."]
  })
}

// ## Asking for more

test "a debtor who offers one hand is asked once for the rest, and may say no to just that" {
  play(() => {
    (_, _, mamani, quispe) = four_households()
    work_for(quispe, host: mamani, march(-5), 3)
    id = post_harvest(quispe, march(5), hands: 3)
    sign_up(mamani, id, 1)
    host = page(quispe, id)
    expect suggested(host) == ["Mamani: Ask for 2 more"]
    host.click("Also free that day (2)")
    expect host.texts(css("#suggestions details strong")) == ["Condori", "Huanca"]
    host.click("Ask for 2 more from Mamani")
    expect host.is_visible("1 of 3 hands") and has_asked_enough(host)
    expect host.texts(css("#crew .badge")) == ["Promised 1"]
    expect host.has_text(css("#crew"), "Asked for 2 more")

    helper = mamani.client.open_tab("/")
    expect helper.texts(css("#asked .badge")) == ["You promised 1 hand", "You're asked for 2 more"]
    helper.click(css("#asked a"))
    expect helper.is_visible("Quispe asks you for 2 more, which would make 3 hands in all.")
    helper.click("We can't send more")
    expect helper.is_visible("You've promised 1 hand")
      and not helper.is_visible("We can't send more")
    helper.visit("/")
    expect helper.is_visible("Nothing needs your answer.")

    scenarios.wait(5s)
    expect host.is_visible("1 of 3 hands")
    expect suggested(host) == ["Condori: Ask for 1", "Huanca: Ask for 1"]
    expect ask_for(quispe, id, mamani, 1) fails e
      and e.message == "Mamani has already been asked, or has answered."
  })
}

test "the hands that a debtor has promised stand for its oldest days" {
  play(() => {
    (condori, _, mamani, quispe) = four_households()
    april = Date { year: 2026, month: 4, day: 1 }
    work_for(quispe, host: mamani, april, 1)
    work_for(quispe, host: mamani, april.with_day(20), 1)
    work_for(quispe, host: condori, april.with_day(10), 1)
    id = post_harvest(quispe, march(5), hands: 2)
    sign_up(mamani, id, 1)
    tab = page(quispe, id)
    expect suggested(tab) == ["Condori: Ask for 1"]
    tab.click("Edit")
    tab.type("Hands needed", "4")
    tab.click("Save")
    expect tab.texts(css(".chosen li")) == [
      "Condori Owes you 1 day, since Apr 10, 2026 3 hands free Ask for 1",
      "Mamani Owes you 2 days, since Apr 1, 2026 1 day already spoken for Promised 1 · 2 hands free Ask for 1 more",
      "Huanca You're even 3 hands free Ask for 1",
    ]
  })
}

test "a request for more outlasts a restart, and ends when the promise changes" {
  play(() => {
    (quispe, mamani, id) = one_of_three()
    expect ask_for(quispe, id, mamani, 3) fails e
      and e.message == "Mamani doesn't owe you that many more days."
    ask_for(quispe, id, mamani, 2)
    scenarios.kill()
    scenarios.start([])
    sign_up(mamani, id, 1)
    tab = page(mamani, id)
    expect tab.value("Hands") == "3"
    tab.type("Hands", "2")
    tab.click("Change")
    expect tab.is_visible("You've promised 2 hands") and not tab.is_visible("We can't send more")
    expect mamani.client.send(Server.crews.decline_more(offer(mamani, id))) fails e
      and e.message == "You aren't being asked for more."
    expect suggested(page(quispe, id)).is_empty()
  })
}

test "a request for more covers only free hands, and its household is listed once it's busy" {
  play(() => {
    (quispe, mamani, id) = one_of_three()
    ask_for(quispe, id, mamani, 2)
    rival = post_harvest(quispe, march(5))
    sign_up(mamani, rival, 2)
    tab = page(quispe, id)
    expect tab.has_text(css(".alert"), "1 hand short") and tab.count(css(".skipped")) == 0
    sign_up(mamani, rival, 3)
    scenarios.wait(5s)
    expect tab.has_text(css(".alert"), "2 hands short")
    expect tab.texts(css(".skipped p")) == ["Mamani has no hands free, and still owes you 3 days."]
  })
}

test "a move asks again for both the promise and the request, and calling off ends both" {
  play(() => {
    (quispe, mamani, id) = one_of_three()
    ask_for(quispe, id, mamani, 2)
    seen = occasion(quispe, id)
    (call, in_crew, at_home) = each(
      (
        Server.rescheduling.move(seen, march(8)),
        "Take back the request Asked for 3",
        "You're asked",
      ),
      (Server.rescheduling.call_off(seen), "Not needed", "Called off"),
    )
    quispe.client.send(call)
    expect page(quispe, id).texts(css("#crew li")) == ["M Mamani {in_crew}"]
    expect mamani.client.open_tab("/").texts(css(".badge")) == [at_home]
  })
}

test "a debtor who has backed out isn't suggested again, even if it signs up anew" {
  play(() => {
    (quispe, mamani, id) = one_of_three()
    decline(mamani, id)
    sign_up(mamani, id, 1)
    expect suggested(page(quispe, id)).is_empty()
    expect ask_for(quispe, id, mamani, 1) fails e and e.message.contains("has answered")
  })
}

test "a household that promises all that it was asked for is asked for more, until it gives less" {
  play(() => {
    (condori, _, mamani, quispe) = four_households()
    work_for(quispe, host: condori, Date { year: 2026, month: 4, day: 10 }, 2)
    work_for(quispe, host: mamani, Date { year: 2026, month: 5, day: 10 }, 3)
    id = post_harvest(quispe, march(6), hands: 3)
    tab = page(quispe, id)
    expect suggested(tab) == ["Condori: Ask for 2", "Mamani: Ask for 1"]
    tab.click("Ask them all")
    sign_up(mamani, id, 1)
    decline(condori, id)
    scenarios.wait(5s)
    tab.click("Ask for 2 more from Mamani")

    sign_up(mamani, id, 2)
    scenarios.wait(5s)
    expect suggested(tab) == ["Huanca: Ask for 1"]
    expect ask_for(quispe, id, mamani, 1) fails e and e.message.contains("has answered")
  })
}

test "a request for more that's met in full can be followed by another, even after a move" {
  play(() => {
    (quispe, mamani, id) = one_of_three()
    ask_for(quispe, id, mamani, 1)
    if each(false, true) { move_to(quispe, id, march(8)) }

    sign_up(mamani, id, 2)
    expect suggested(page(quispe, id)) == ["Mamani: Ask for 1 more"]
    ask_for(quispe, id, mamani, 1)
  })
}

test "no neighbor or secretary sees a request for more, which would give a debt away" {
  play(() => {
    (quispe, mamani, id) = one_of_three()
    outsider = each(household("Condori").client, secretary())
    before = outsider.send(Server.crews.of_harvest(id))
    ask_for(quispe, id, mamani, 2)
    expect outsider.send(Server.crews.of_harvest(id)) == before
  })
}

test "calling a harvest off doesn't give a request for more away" {
  play(() => {
    (quispe, mamani, id) = one_of_three()
    outsider = each(household("Condori").client, secretary())
    ask_for(quispe, id, mamani, 2)
    call_off(quispe, id)
    expect outsider.send(Server.crews.of_harvest(id)).members.map(it => it.place.value.hands) == [1]
  })
}

test "after a move, only its two households see a request for more added to the promise" {
  play(() => {
    (quispe, mamani, id) = one_of_three()
    viewers = [quispe.client, mamani.client, household("Condori").client, secretary()]
    ask_for(quispe, id, mamani, 2)
    for day in [8, 9] {
      move_to(quispe, id, march(day))
      expect hands_seen_by(viewers, id) == [3, 3, 1, 1]
      decline(mamani, id)
      expect hands_seen_by(viewers, id) == [3, 3, 1, 1]
    }
  })
}

fn hands_seen_by(viewers: [scenarios.TestClient], harvest_id: Text) -> List<Int> {
  viewers.map(it => it.send(Server.crews.of_harvest(harvest_id)).members[0].place.value.hands)
}

test "of two requests for more at once just one is taken, and a promise that crosses them stands" {
  play(() => {
    (quispe, mamani, id) = one_of_three()
    work_for(quispe, host: mamani, march(-4), 1)
    (seen, offered) = (occasion(quispe, id), offer(mamani, id))
    simulate(only: [], () => {
      replies = tasks.map_index(3, i => {
        if i == 0 {
          mamani.client.post_call(Server.crews.promise(offered, 2))
        } else {
          quispe.client.post_call(Server.asking.ask(seen, mamani.id, 2))
        }
      })

      expect replies.count(reply => reply.status() == 200) == 2
      expect replies.count(reply => reply.contains("already been asked")) == 1
    })

    expect offer(mamani, id).value.promised == 2
  })
}

// ## Two fields on one date

// Mamani owes Quispe 3 days. Quispe has posted Pampa and then Loma, and Huanca hosts that date too.
data TwoFields {
  quispe: Family,
  mamani: Family,
  huanca: Family,
  pampa: Text,
  loma: Text,
  rival: Text,
}

fn two_fields() -> TwoFields {
  (_, huanca, mamani, quispe) = four_households()
  work_for(quispe, host: mamani, march(-5), 3)
  pampa = post_harvest(quispe, march(5), hands: 3)
  loma = post_harvest(quispe, march(5), hands: 3, field: "Loma")
  rival = post_harvest(huanca, march(5), hands: 3)
  TwoFields { quispe, mamani, huanca, pampa, loma, rival }
}

fn uncovered(host: Family, ids: [Text]) -> List<Int> {
  ids.map(id => (host.client.send(Server.asking.plan(id)) else never).unasked)
}

test "a host is suggested, and may ask for, only the hands that its other requests leave" {
  play(() => {
    TwoFields { quispe, mamani, huanca, pampa, loma, rival } = two_fields()
    ask_for(quispe, pampa, mamani, 2)
    expect suggested(page(quispe, loma)) == ["Mamani: Ask for 1", "Condori: Ask for 2"]
    expect ask_for(quispe, loma, mamani, 2) fails e
      and e.message == "Mamani has only 1 hand that you haven't already asked for that day."
    ask_for(huanca, rival, mamani, 3)
    expect uncovered(huanca, [rival]) == [0]
  })
}

test "the harvest that was posted first has first call on a household's free hands" {
  play(() => {
    TwoFields { quispe, mamani, pampa, loma, rival, .. } = two_fields()
    ask_for(quispe, pampa, mamani, 2)
    ask_for(quispe, loma, mamani, 1)
    expect uncovered(quispe, [pampa, loma]) == [1, 2]
    sign_up(mamani, rival, 1)
    expect uncovered(quispe, [pampa, loma]) == [1, 3]
    decline(mamani, pampa)
    expect uncovered(quispe, [pampa, loma]) == [3, 2]
  })
}

test "a host whose other requests leave a household no hands is told why" {
  play(() => {
    TwoFields { quispe, mamani, pampa, loma, .. } = two_fields()
    (asked_at, other) = each((copy pampa, copy loma), (copy loma, copy pampa))
    ask_for(quispe, asked_at, mamani, 3)
    tab = page(quispe, other)
    expect suggested(tab) == ["Condori: Ask for 3"]
    expect tab.texts(css(".skipped p")) == [
      "Huanca has its own harvest.",
      "Mamani is already asked for all its free hands at your other fields, and still owes you 3 days.",
    ]
    expect ask_for(quispe, other, mamani, 1) fails e
      and e.message
        == "Mamani is already asked for all its free hands at your other fields that day."

    sign_up(mamani, other, 3)
    expect uncovered(quispe, [asked_at, other]) == [3, 0]
  })
}
