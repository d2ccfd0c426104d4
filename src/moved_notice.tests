// A household learns of a move, whatever the host does next.
import test_tabs { css }
import server/scenarios
import ./main { play }
import ./village {
  ask_for, four_households, march, move_to, page, post_harvest, secretary, sign_up, take_back,
}

with scenarios, test_tabs

test "a moved harvest stays on the first screen of a household whose request is then taken back" {
  set_time_limit(2m)
  play(() => {
    (condori, huanca, mamani, quispe) = four_households()
    id = post_harvest(quispe, march(6), hands: 3)
    sign_up(mamani, id, 2)
    move_to(quispe, id, march(8))
    take_back(quispe, id, mamani)
    if each(false, true) {
      scenarios.kill()
      scenarios.start([])
    }

    tab = mamani.client.open_tab("/")
    expect tab.texts(css("#coming .harvest"))
      == ["Mar 8 Mon Quispe Cutting at Pampa Moved from Mar 6, 2027 0 of 3 hands No longer asked"]
    expect tab.is_visible("Nothing needs your answer.")
    expect huanca.client.open_tab("/").count(css(".harvest")) == 0

    // It holds neither hands nor places.
    sign_up(mamani, post_harvest(condori, march(8)), 3)
    sign_up(huanca, id, 3)

    // The scene began at 05:00 in the village, so this is 23:00 on March 8.
    scenarios.wait(7 * 24h + 18h)
    expect mamani.client.open_tab("/").texts(css("#coming .badge"))
      == ["No longer asked", "You promised 3 hands"]
    scenarios.wait(1h)
    expect mamani.client.open_tab("/").count(css("#coming .harvest")) == 0
  })
}

test "a harvest's page tells everyone the date that it last moved from" {
  play(() => {
    (_, huanca, _, quispe) = four_households()
    id = post_harvest(quispe, march(6))
    expect not page(huanca, id).screen().contains("Moved from")
    for day in [8, 4] { move_to(quispe, id, march(day)) }

    for client in [huanca.client, quispe.client, secretary()] {
      expect client.open_tab("/harvests/{id}").is_visible("Moved from Mar 8, 2027")
    }
  })
}

test "a request that's taken back at a harvest that never moved leaves no card or mark" {
  play(() => {
    (_, _, mamani, quispe) = four_households()
    id = post_harvest(quispe, march(6))
    ask_for(quispe, id, mamani, 2)
    take_back(quispe, id, mamani)
    tab = mamani.client.open_tab("/")
    expect tab.count(css(".harvest")) == 0
    tab.visit("/harvests")
    expect tab.count(css(".harvest")) == 1 and tab.count(css(".harvest .badge")) == 0
  })
}

test "the card of a household that's no longer asked stays once the moved harvest is called off" {
  play(() => {
    (_, _, mamani, quispe) = four_households()
    id = post_harvest(quispe, march(6), hands: 3)
    sign_up(mamani, id, 2)
    move_to(quispe, id, march(8))
    take_back(quispe, id, mamani)
    host = page(quispe, id)
    host.click("Call off")
    host.click("Keep it")
    expect mamani.client.open_tab("/").texts(css("#coming .badge")) == ["No longer asked"]

    host.click("Call off")
    host.click("Call it off")
    expect mamani.client.open_tab("/").texts(css("#coming .harvest"))
      == ["Mar 8 Mon Quispe Cutting at Pampa Moved from Mar 6, 2027 Called off"]
    expect host.texts(css("#crew li")) == ["M Mamani Not needed"]
  })
}

test "a harvest that moves to tomorrow keeps no place, and its card goes when that day ends" {
  set_time_limit(2m)
  play(() => {
    (_, huanca, mamani, quispe) = four_households()
    id = post_harvest(quispe, march(6), hands: 3)
    sign_up(mamani, id, 2)
    host = page(quispe, id)
    host.click("Change date")
    host.type("New date", "2027-03-06")
    host.click("Move it")
    expect host.is_visible("It's already on that date.")
    host.type("New date", "2027-03-02")
    host.click("Move it")
    expect host.count(css("#kept")) == 0
    host.close()
    sign_up(huanca, id, 3)

    card = "Mar 2 Tue Quispe Cutting at Pampa Moved from Mar 6, 2027 3 of 3 hands You're asked"
    expect mamani.client.open_tab("/").texts(css("#asked .harvest")) == [card]
    midnight = march(3).start_of_day() + 4h
    scenarios.wait(midnight - 1h - Clock.now())
    expect mamani.client.open_tab("/").texts(css("#asked .harvest")) == [card]
    scenarios.wait(midnight - Clock.now())
    expect mamani.client.open_tab("/").count(css(".harvest")) == 0
  })
}
