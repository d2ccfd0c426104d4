// A host takes a waiting request back.
import tasks
import test_tabs { css }
import server/scenarios
import ./asking
import ./crews
import ./main { play }
import ./village {
  ask_for, decline, four_households, household, march, move_to, offer, one_of_three, page,
  post_harvest, record_hands, reply, request_to, secretary, sign_up, suggested, take_back, work_for,
}

with scenarios, test_tabs

test "only the host takes a request back, even at a full crew, which frees it for another field" {
  play(() => {
    (condori, huanca, mamani, quispe) = four_households()
    work_for(quispe, host: mamani, march(-5), 3)
    pampa = post_harvest(quispe, march(6), hands: 3)
    loma = post_harvest(quispe, march(6), hands: 3, field: "Loma")
    for helper in [mamani, condori] { ask_for(quispe, pampa, helper, 3) }
    sign_up(condori, pampa, 3)
    expect suggested(page(quispe, loma)) == ["Huanca: Ask for 3"]
    taking_back = Server.asking.take_back(request_to(quispe, pampa, mamani))
    for other in [huanca.client, mamani.client, secretary()] {
      expect other.send(taking_back) fails e and e.kind is :forbidden
      expect other.open_tab("/harvests/{pampa}").count(css("#crew button")) == 0
    }

    host = page(quispe, pampa)
    host.click("Take back the request to Mamani")
    expect host.has_text(css("dialog"), "You can't ask them again unless you move the harvest.")
    host.click("Take it back")
    for tab in [host, page(huanca, pampa)] {
      expect tab.texts(css("#crew li"))
        == ["C Condori Promised 3", "M Mamani Quispe took its request back No longer asked"]
    }

    expect mamani.client.open_tab("/").is_visible("Nothing needs your answer.")
    expect suggested(page(quispe, loma)) == ["Mamani: Ask for 3"]
  })
}

test "a household whose request was taken back may sign up, and only a move asks it again" {
  play(() => {
    (quispe, mamani) = (household("Quispe"), household("Mamani"))
    work_for(quispe, host: mamani, march(-5), 3)
    id = post_harvest(quispe, march(6))
    ask_for(quispe, id, mamani, 2)
    take_back(quispe, id, mamani)
    scenarios.kill()
    scenarios.start([])
    if each(false, true) { page(mamani, id).click("Sign up") }
    expect suggested(page(quispe, id)).is_empty()
    expect ask_for(quispe, id, mamani, 1) fails e and e.message.contains("already been asked")

    move_to(quispe, id, march(9))
    expect page(mamani, id).is_visible("Quispe asks you for 2 hands")
  })
}

test "taking back a request for more keeps the promise, and shows only to its two households" {
  play(() => {
    (quispe, mamani, id) = one_of_three()
    outsiders = [household("Huanca").client, secretary()]
    earlier = outsiders.map(it => it.send(Server.crews.of_harvest(id)))
    ask_for(quispe, id, mamani, 2)
    host = page(quispe, id)
    host.click("Take back the request to Mamani")
    host.click("Take it back")
    for tab in [host, page(mamani, id)] {
      expect tab.texts(css("#crew li"))
        == ["M Mamani Quispe took back its request for more Promised 1"]
    }

    expect mamani.client.open_tab("/").is_visible("Nothing needs your answer.")
    expect outsiders.map(it => it.send(Server.crews.of_harvest(id))) == earlier
    expect ask_for(quispe, id, mamani, 1) fails e and e.message.contains("already been asked")
  })
}

test "a request can't be taken back once it's answered, its day has counted or the day has ended" {
  play(() => {
    (quispe, mamani) = (household("Quispe"), household("Mamani"))
    id = post_harvest(quispe, march(1))
    ask_for(quispe, id, mamani, 2)
    taking_back = Server.asking.take_back(request_to(quispe, id, mamani))
    var refusal = "Your request to Mamani is no longer waiting."
    match each(0..4) {
      0 => sign_up(mamani, id, 1)
      1 => decline(mamani, id)
      2 => {
        record_hands(quispe, id, mamani, 2)
        reply(mamani, id, 2)
      }
      else => {
        scenarios.wait(24h)
        refusal = "That harvest's date has passed."
      }
    }

    expect quispe.client.send(taking_back) fails e and e.message == refusal
    expect page(quispe, id).count(css("#crew button")) == 0
  })
}

test "a screen that's behind doesn't take back a later request, or one for another date" {
  play(() => {
    (quispe, mamani) = (household("Quispe"), household("Mamani"))
    work_for(quispe, host: mamani, march(-5), 3)
    id = post_harvest(quispe, march(6))
    ask_for(quispe, id, mamani, 1)
    taking_back = Server.asking.take_back(request_to(quispe, id, mamani))
    if each(false, true) {
      move_to(quispe, id, march(9))
    } else {
      sign_up(mamani, id, 1)
      ask_for(quispe, id, mamani, 1)
    }

    expect quispe.client.send(taking_back) fails e and e.code == "changed_elsewhere"
  })
}

test "a promise that crosses the taking back of its request stands" {
  play(() => {
    (quispe, mamani) = (household("Quispe"), household("Mamani"))
    id = post_harvest(quispe, march(6))
    ask_for(quispe, id, mamani, 2)
    (request, offered) = (request_to(quispe, id, mamani), offer(mamani, id))
    simulate(only: [], () => {
      replies = tasks.map_index(2, i => {
        if i == 0 {
          mamani.client.post_call(Server.crews.promise(offered, 2))
        } else {
          quispe.client.post_call(Server.asking.take_back(request))
        }
      })

      expect replies[0].status() == 200
      expect replies[1].status() == 200 or replies[1].contains("no longer waiting")
    })

    expect offer(mamani, id).value.promised == 2
  })
}
