// A host is shown who else is asking the same households for the same date.
import tasks
import test_tabs { BrowserTab, css }
import server/scenarios
import ./asking
import ./main { play }
import ./village {
  Family, ask_for, call_off, decline, four_households, household, march, move_to, occasion, page,
  post_harvest, record_hands, rename, reply, secretary, sign_up, suggested, take_back, work_for,
}

with scenarios, test_tabs

data Scene {
  apaza: Family,
  condori: Family,
  huanca: Family,
  mamani: Family,
  quispe: Family,
  quispes: Text,
  condoris: Text,
}

// Mamani owes Quispe 2 days. Quispe's harvest is on March 6 and needs 2 hands, and Condori's
// needs 3.
fn two_harvests(condoris_day: Int = 6) -> Scene {
  (condori, huanca, mamani, quispe) = four_households()
  apaza = household("Apaza")
  work_for(quispe, host: mamani, march(-5), 2)
  quispes = post_harvest(quispe, march(6), hands: 2)
  condoris = post_harvest(condori, march(condoris_day), hands: 3)
  Scene { apaza, condori, huanca, mamani, quispe, quispes, condoris }
}

fn both_ask_mamani() -> Scene {
  scene = two_harvests()
  ask_for(scene.condori, scene.condoris, scene.mamani, 2)
  ask_for(scene.quispe, scene.quispes, scene.mamani, 2)
  scene
}

// Every line that shows, once an open page has had time to hear of a change.
fn lines(tab: BrowserTab) -> List<Text> {
  scenarios.wait(5s)
  tab.texts(css(".also-asked"))
}

test "a suggestion, or a household that's also free, has a line once another host asks it" {
  play(() => {
    Scene { condori, huanca, mamani, quispe, quispes, condoris, .. } = two_harvests()
    ask_for(condori, condoris, mamani, 2)
    tab = page(quispe, quispes)
    tab.click("Also free that day (2)")
    expect tab.texts(css(".chosen li")) == [
      "Mamani Owes you 2 days, since Feb 23, 2027 3 hands free Also asked by Condori for 2 Ask for 2",
    ]
    expect lines(tab) == ["Also asked by Condori for 2"]

    ask_for(condori, condoris, huanca, 1)
    scenarios.wait(5s)
    expect tab.texts(css("details li")) == [
      "Apaza You're even 3 hands free Ask for 1",
      "Huanca You're even 3 hands free Also asked by Condori for 1 Ask for 1",
    ]
  })
}

test "two hosts may ask for the same hands, and only they see it in their crews" {
  play(() => {
    Scene { condori, huanca, mamani, quispe, quispes, condoris, .. } = both_ask_mamani()
    if each(false, true) {
      scenarios.kill()
      scenarios.start([])
    }

    for (host, id, other) in [(quispe, quispes, "Condori"), (condori, condoris, "Quispe")] {
      tab = page(host, id)
      expect tab.texts(css("#crew li"))
        == ["M Mamani Take back the request Also asked by {other} for 2 Asked for 2"]
      expect tab.has_text(css("#kept"), "2 open places")
      for client in [huanca.client, mamani.client, secretary()] {
        expect lines(client.open_tab("/harvests/{id}")) == []
        expect client.send(Server.also_asked.other_hosts(id)) == []
      }
    }

    expect lines(page(quispe, condoris)) == []
  })
}

test "a line goes from an open page when its request is answered, taken back or called off" {
  play(() => {
    Scene { condori, mamani, quispe, quispes, condoris, .. } = both_ask_mamani()
    tab = page(quispe, quispes)
    expect lines(tab) == ["Also asked by Condori for 2"]
    match each(0..4) {
      0 => sign_up(mamani, condoris, 1)
      1 => decline(mamani, condoris)
      2 => take_back(condori, condoris, mamani)
      else => call_off(condori, condoris)
    }

    expect lines(tab) == []
    expect lines(page(condori, condoris)) == []
  })
}

test "a host's fields are added up in one line, in the order of names, and its own don't count" {
  play(() => {
    Scene { apaza, condori, mamani, quispe, quispes, condoris, .. } = two_harvests()
    loma = post_harvest(condori, march(6), field: "Loma")
    ask_for(condori, condoris, mamani, 2)
    ask_for(condori, loma, mamani, 1)
    ask_for(apaza, post_harvest(apaza, march(6)), mamani, 3)
    expect lines(page(quispe, quispes))
      == ["Also asked by Apaza for 3", "Also asked by Condori for 3"]
    for id in [condoris, loma] {
      expect lines(page(condori, id)) == ["Also asked by Apaza for 3"]
    }
  })
}

test "a line is only for the same date, and follows a move" {
  play(() => {
    Scene { condori, mamani, quispe, quispes, condoris, .. } = two_harvests(condoris_day: 7)
    ask_for(condori, condoris, mamani, 2)
    tab = page(quispe, quispes)
    expect lines(tab) == []
    sign_up(mamani, condoris, 2)
    move_to(condori, condoris, march(6))
    expect lines(tab) == ["Also asked by Condori for 2"]
    move_to(condori, condoris, march(8))
    expect lines(tab) == []
    move_to(quispe, quispes, march(8))
    expect lines(tab) == ["Also asked by Condori for 2"]
  })
}

test "a line has the hands asked for, however few are free, and a busy household has none" {
  play(() => {
    Scene { apaza, condori, mamani, quispe, quispes, condoris, .. } = two_harvests()
    ask_for(condori, condoris, mamani, 3)
    apazas = post_harvest(apaza, march(6), hands: 3)
    sign_up(mamani, apazas, 2)
    tab = page(quispe, quispes)
    expect suggested(tab) == ["Mamani: Ask for 1", "Huanca: Ask for 1"]
    expect lines(tab) == ["Also asked by Condori for 3"]

    sign_up(mamani, apazas, 3)
    expect lines(tab) == []
    expect tab.is_visible("Mamani has no hands free, and still owes you 2 days.")
  })
}

test "lines are in the order of the hosts' names as they are now, whatever their case" {
  play(() => {
    Scene { apaza, condori, mamani, quispe, quispes, .. } = both_ask_mamani()
    ask_for(apaza, post_harvest(apaza, march(6)), mamani, 1)
    tab = page(quispe, quispes)
    rename(apaza, "Vilca")
    rename(condori, "de la Cruz")
    expect lines(tab) == ["Also asked by de la Cruz for 2", "Also asked by Vilca for 1"]
  })
}

test "a crew has lines where the host's own request waits, even one for more or at a full crew" {
  play(() => {
    Scene { condori, huanca, mamani, quispe, quispes, condoris, .. } = two_harvests()
    for helper in [huanca, mamani] {
      ask_for(condori, condoris, helper, 2)
      sign_up(helper, quispes, 1)
    }

    tab = page(quispe, quispes)
    expect lines(tab) == []
    ask_for(quispe, quispes, mamani, 1)
    scenarios.wait(5s)
    expect tab.texts(css("#crew li")) == [
      "H Huanca Promised 1",
      "M Mamani Asked for 1 more Take back the request Also asked by Condori for 2 Promised 1",
    ]

    take_back(quispe, quispes, mamani)
    expect lines(tab) == []
  })
}

test "a host sees no lines once its harvest is called off, or its day has ended in Bolivia" {
  play(() => {
    Scene { quispe, quispes, .. } = both_ask_mamani()
    if each(false, true) {
      call_off(quispe, quispes)
    } else {
      scenarios.wait(138h)  // to just after 23:00 on March 6
      expect lines(page(quispe, quispes)) == ["Also asked by Condori for 2"]
      scenarios.wait(1h)
    }

    expect lines(page(quispe, quispes)) == []
    expect quispe.client.send(Server.also_asked.other_hosts(quispes)) == []
  })
}

test "another host's request for more has no line, and a move shows just what the village sees" {
  play(() => {
    Scene { condori, mamani, quispe, quispes, condoris, .. } = two_harvests()
    work_for(condori, host: mamani, march(-4), 3)
    sign_up(mamani, condoris, 1)
    ask_for(condori, condoris, mamani, 2)
    tab = page(quispe, quispes)
    expect suggested(tab) == ["Mamani: Ask for 2"] and lines(tab) == []
    expect quispe.client.send(Server.also_asked.other_hosts(quispes)) == []

    move_to(condori, condoris, march(7))
    move_to(condori, condoris, march(6))
    expect page(mamani, condoris).is_visible("Condori asks you for 3 hands")
    expect lines(tab) == ["Also asked by Condori for 1"]
  })
}

test "a line stays when its household's day counts at the other harvest, which is private" {
  play(() => {
    Scene { condori, mamani, quispe, quispes, condoris, .. } = both_ask_mamani()
    scenarios.wait(120h)
    record_hands(condori, condoris, mamani, 2)
    reply(mamani, condoris, 2)
    expect lines(page(quispe, quispes)) == ["Also asked by Condori for 2"]
    expect lines(page(condori, condoris)) == []
  })
}

test "two hosts who ask for the same hands at once are both accepted, and each sees the other" {
  play(() => {
    Scene { condori, mamani, quispe, quispes, condoris, .. } = two_harvests()
    (hosts, seen) = ([quispe, condori], [occasion(quispe, quispes), occasion(condori, condoris)])
    simulate(only: [], () => {
      replies =
        tasks.map_index(2, i => hosts[i].client.post_call(Server.asking.ask(seen[i], mamani.id, 3)))
      expect replies.all(it => it.status() == 200)
    })

    expect lines(page(quispe, quispes)) == ["Also asked by Condori for 3"]
    expect lines(page(condori, condoris)) == ["Also asked by Quispe for 3"]
  })
}
