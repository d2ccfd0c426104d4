// Harvests and crews, through the page.
import test_tabs { css }
import server/scenarios
import ./harvests
import ./main { play }
import ./village { decline, four_households, household, march, page, post_harvest, sign_up }

with scenarios, test_tabs

test "the calendar and its list show each harvest on its day, with its crew" {
  play(() => {
    (quispe, mamani) = (household("Quispe"), household("Mamani"))
    sign_up(mamani, post_harvest(quispe, march(12), hands: 5), 2)
    _ = post_harvest(mamani, march(3), hands: 1)
    tab = mamani.client.open_tab("/harvests")
    days = tab.texts(css(".day"))
    expect days.size == 31 and days[2] == "3 Mamani 0/1" and days[11] == "12 Quispe 2/5"
    expect tab.texts(css(".meter")) == ["0 of 1 hand", "2 of 5 hands"]
    expect (tab.count(css(".meter i")), tab.count(css(".meter .filled"))) == (6, 2)
    expect tab.texts(css(".badge")) == ["Your harvest", "You promised 2 hands"]

    // April begins on a Thursday.
    tab.click("Next month")
    expect tab.attribute(css(".day:first-of-type"), "style")?.contains("grid-column: 4") == true
    expect tab.is_visible("April 2027")
      and tab.is_visible("Nobody has posted a harvest for this month.")
  })
}

test "a host is told of a past date, and their harvest is posted once whatever the network does" {
  play(() => {
    tab = household("Quispe").client.open_tab("/harvests")
    tab.click("Post a harvest")
    tab.type("Date", "2027-02-10")
    tab.type("Field", "Loma")
    tab.type("Work", "threshing")
    tab.type("Hands needed", "6")
    tab.click("Post")
    expect tab.is_visible("That date has already passed.")
    tab.type("Date", "2027-03-10")
    tab.set_network(each(:ok, :lost_request(1), :lost_reply(1)))
    tab.click("Post")
    scenarios.wait(45s)
    tab.click("Harvests")
    expect tab.texts(css(".harvest p")) == ["Threshing at Loma"]
  })
}

test "a neighbor signs up and backs out, and the host's screen follows" {
  play(() => {
    (quispe, mamani) = (household("Quispe"), household("Mamani"))
    address = "/harvests/{post_harvest(quispe, march(5), hands: 6)}"
    (host, helper) = (quispe.client.open_tab(address), mamani.client.open_tab(address))
    helper.type("Hands", "4")
    helper.click("Sign up")
    expect helper.is_visible("Your household has only 3 hands free that day.")
    helper.type("Hands", "2")
    helper.click("Sign up")
    expect helper.is_visible("You have 1 hand free that day, and the crew needs 4 more.")
    scenarios.wait(5s)
    expect host.texts(css("#crew .badge")) == ["Promised 2"] and host.is_visible("2 of 6 hands")

    helper.click("We can't come")
    host.click("Edit")
    host.type("Hands needed", "3")
    host.click("Save")
    expect host.texts(css("#crew .badge")) == ["Can't come"] and host.is_visible("0 of 3 hands")
  })
}

test "of two neighbors who both see the last place, the slower is told that it's gone" {
  play(() => {
    address = "/harvests/{post_harvest(household("Quispe"), march(5), hands: 1)}"
    (quick, slow) =
      (household("Mamani").client.open_tab(address), household("Condori").client.open_tab(address))
    slow.set_network(:late_request(2s))
    slow.click("Sign up")
    quick.click("Sign up")
    scenarios.wait(5s)
    expect quick.is_visible("You've promised 1 hand")
      and slow.is_visible("That crew is already full.")
  })
}

test "a note that's too long posts nothing, and a neighbor sees a shorter one and the start" {
  play(() => {
    (_, _, mamani, quispe) = four_households()
    host = quispe.client.open_tab("/harvests/new")
    host.type("Date", "2027-03-06")
    host.type("Field", "Pampa")
    host.type("Hands needed", "3")
    host.type("Starting at", "07:30")
    host.type("Note for the crew", "a".repeat(501))
    host.click("Post")
    expect host.is_visible("Keep this to 500 characters.")
    expect mamani.client.send(Server.harvests.in_month(none)).harvests.is_empty()

    host.type("Note for the crew", "Bring a sickle.")
    host.click("Post")
    helper = mamani.client.open_tab(host.address())
    expect helper.is_visible("Bring a sickle.")
    expect helper.is_visible("Hosted by Quispe · Saturday, March 6, 2027 · 7:30 AM")
  })
}

test "a household that isn't in a crew can't back out of it, and a wrong address leads back" {
  play(() => {
    (_, _, mamani, quispe) = four_households()
    expect decline(mamani, post_harvest(quispe, march(6), hands: 3)) fails e
      and e.message == "You aren't in that crew."
    tab = page(mamani, "nothing")
    expect tab.is_visible("There's no such harvest.")
    tab.click("Back to the first page")
    expect tab.address() == "/"
  })
}
