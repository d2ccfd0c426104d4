// A tap that was meant for one entry never confirms another.
import test_server { NetworkMode }
import test_tabs { BrowserTab, becomes_true, css, in_row }
import server/scenarios { wait }
import ./book
import ./entries
import ./main { play }
import ./village {
  entry_at, four_households, household, march, page, post_harvest, record_hands, reply,
  secretarys_household,
}

with scenarios, test_tabs

// Touches the spot where the button is. A step that named it would wait until it could be pressed.
fn try_to_press(tab: BrowserTab, button: Str) {
  (screen, box) = (tab.bounding_box(css("main")), tab.bounding_box(button))
  tab.finger_down(css("main"), box.x - screen.x + 10.0, box.y - screen.y + 10.0)
  tab.finger_up()
}

test "a slow double tap on a phone's first screen confirms only the first entry" {
  play(() => {
    (condori, _, mamani, quispe) = four_households()
    record_hands(quispe, post_harvest(quispe, march(-2)), mamani, 2)
    condoris = post_harvest(condori, march(-1))
    record_hands(condori, condoris, mamani, 0)
    tab = mamani.client.open_tab("/")
    tab.resize(390, 800)
    if each(false, true) { tab.set_network(:late_reply(3s)) }
    tab.click("Yes, 2 hands came")
    expect becomes_true(4s, () => not tab.is_visible("Mamani helped Quispe"))
    wait(600ms)
    try_to_press(tab, "Yes, nobody came")

    wait(1m)
    expect mamani.client.send(Server.book.with_neighbor(quispe.id)).tally.they_owe.size == 2
    expect entry_at(mamani, condoris).status is :waiting
    tab.click("Yes, nobody came")
    expect entry_at(mamani, condoris).status is :counted
  })
}

test "a host's slow double tap confirms only one of two reports" {
  play(() => {
    (condori, _, mamani, quispe) = four_households()
    id = post_harvest(quispe, march(-2))
    condori.client.send(Server.entries.report(id, 2))
    mamani.client.send(Server.entries.report(id, 3))
    tab = page(quispe, id)
    tab.resize(390, 800)
    tab.click("Yes, 2 hands came")
    wait(600ms)
    try_to_press(tab, "Yes, 3 hands came")

    wait(1m)
    expect tab.texts(css(".entry .badge")) == ["Confirmed by both", "Your turn"]
    tab.click("Yes, 3 hands came")
    expect tab.texts(css(".entry .badge")) == ["Confirmed by both", "Confirmed by both"]
  })
}

type Screen = first | harvest | book
type Way = yes | another_number

test "on any screen and any signal, other entries wait until 2 seconds after an answer shows" {
  set_time_limit(3m)
  play(() => {
    (condori, mamani, quispe) = (household("Condori"), household("Mamani"), household("Quispe"))
    (pampa, loma) = (post_harvest(quispe, march(-2)), post_harvest(quispe, march(-1)))
    mamani.client.send(Server.entries.report(pampa, 2))
    (address, other_helper, other_harvest) = match each(Screen.all) {
      :first => (Text("/"), condori, loma)
      :harvest => ("/harvests/{pampa}", condori, pampa)
      :book => ("/book/{mamani.id}", mamani, loma)
    }

    other_helper.client.send(Server.entries.report(other_harvest, 3))
    tab = quispe.client.open_tab(address)
    way = each(Way.all)
    if way is :another_number {
      tab.click(in_row("2 hands came", "Give another number"))
      tab.type(css(".entry [name=hands]"), "1")
    }

    signal: NetworkMode = each(:ok, :late_reply(3s), :lost_request(3), :lost_reply(2))
    tab.set_network(signal)
    tab.click(if way is :yes { "Yes, 2 hands came" } else { "Send" })
    other = "Yes, 3 hands came"
    while tab.count(css(".entry .badge", text: "Your turn")) == 2 {
      expect tab.is_disabled(other)
      wait(100ms)
    }

    for _ in 0..18 {
      wait(100ms)
      expect tab.is_disabled(other)
    }

    wait(300ms)
    expect tab.is_enabled(other)
    tab.click(other)
    expect entry_at(other_helper, other_harvest).status is :counted
  })
}

test "a secretary's correction holds up the entries of their own household too" {
  play(() => {
    (condori, mamani) = (household("Condori"), household("Mamani"))
    quispe = secretarys_household("Quispe")
    for helper in [mamani, quispe] {
      id = post_harvest(condori, march(-2))
      record_hands(condori, id, helper, 0)
      reply(helper, id, 2)
    }

    tab = quispe.client.open_tab("/desk")
    tab.type(css(".entry [name=hands]"), "1")
    tab.type("Reason", "Half a day each.")
    tab.click("Correct")
    wait(1900ms)
    expect tab.is_disabled("Yes, nobody came")
    wait(200ms)
    expect tab.is_enabled("Yes, nobody came")
  })
}

test "a refused answer holds the others up too, and each answer has its own 2 seconds" {
  play(() => {
    (condori, huanca, mamani, quispe) = four_households()
    id = post_harvest(quispe, march(-2))
    for i, helper in [condori, huanca, mamani] {
      helper.client.send(Server.entries.report(id, i + 1))
    }

    tab = quispe.client.open_tab("/")
    tab.click(in_row("2 hands came", "Give another number"))
    tab.type(css(".entry [name=hands]"), "1")
    tab.set_network(:late_request(1s))
    tab.click("Yes, 1 hand came")
    reply(quispe, id, 1)
    expect becomes_true(2s, () => tab.has_text(css("body"), "so it's final"))

    wait(1500ms)
    expect tab.is_disabled("Yes, 3 hands came")
    tab.click("Send")
    wait(1900ms)
    expect tab.is_disabled("Yes, 3 hands came")
    wait(200ms)
    expect tab.is_enabled("Yes, 3 hands came")
  })
}
