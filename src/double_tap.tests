// A tap that was meant for one entry never confirms another.
import test_tabs { BrowserTab, css }
import server/scenarios { wait }
import ./book
import ./entries
import ./main { play }
import ./village { entry_at, four_households, march, post_harvest, record_hands }

with scenarios, test_tabs

// Presses where the button is, as a finger does, whether or not it can be pressed.
fn try_to_press(tab: BrowserTab, button: Str) {
  tab.hover(button)
  tab.pointer_down()
  tab.pointer_up()
}

test "a slow double tap on a phone's first screen confirms only the first entry" {
  play(() => {
    (condori, _, mamani, quispe) = four_households()
    record_hands(quispe, post_harvest(quispe, march(-2)), mamani, 2)
    condoris = post_harvest(condori, march(-1))
    record_hands(condori, condoris, mamani, 0)
    tab = mamani.client.open_tab("/")
    tab.resize(390, 800)
    if each(false, true) { tab.set_network(:late_reply(3s)) }
    tab.click("Yes, 2 hands came")
    expect test_tabs.becomes_true(4s, () => not tab.is_visible("Mamani helped Quispe"))
    wait(600ms)
    try_to_press(tab, "Yes, nobody came")

    wait(1m)
    expect mamani.client.send(Server.book.with_neighbor(quispe.id)).tally.they_owe.size == 2
    expect entry_at(mamani, condoris).status is :waiting
    tab.click("Yes, nobody came")
    expect entry_at(mamani, condoris).status is :counted
  })
}

test "a host's slow double tap confirms only one of two reports" {
  play(() => {
    (condori, _, mamani, quispe) = four_households()
    id = post_harvest(quispe, march(-2))
    condori.client.send(Server.entries.report(id, 2))
    mamani.client.send(Server.entries.report(id, 3))
    tab = quispe.client.open_tab("/harvests/{id}")
    tab.resize(390, 800)
    tab.click("Yes, 2 hands came")
    wait(600ms)
    try_to_press(tab, "Yes, 3 hands came")

    wait(1m)
    expect tab.texts(css(".entry .badge")) == ["Confirmed by both", "Your turn"]
    tab.click("Yes, 3 hands came")
    expect tab.texts(css(".entry .badge")) == ["Confirmed by both", "Confirmed by both"]
  })
}
