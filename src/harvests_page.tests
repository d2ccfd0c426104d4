// Harvests and crews, through the page.
import test_tabs { css }
import server/scenarios
import ./main { play }
import ./village { household, march, post_harvest, sign_up }

with scenarios, test_tabs

test "the calendar and its list show each harvest on its day, with its crew" {
  play(() => {
    (quispe, mamani) = (household("Quispe"), household("Mamani"))
    sign_up(mamani, post_harvest(quispe, march(12), hands: 5), 2)
    _ = post_harvest(mamani, march(3), hands: 1)
    tab = mamani.client.open_tab("/harvests")
    days = tab.texts(css(".day"))
    expect days.size == 31 and days[2] == "3 Mamani 0/1" and days[11] == "12 Quispe 2/5"
    expect tab.texts(css(".meter")) == ["0 of 1 hand", "2 of 5 hands"]
    expect (tab.count(css(".meter i")), tab.count(css(".meter .filled"))) == (6, 2)
    expect tab.texts(css(".badge")) == ["Your harvest", "You promised 2 hands"]

    tab.click("Next month")
    expect tab.is_visible("April 2027")
      and tab.is_visible("Nobody has posted a harvest for this month.")
  })
}

test "a host is told of a past date, and their harvest is posted once whatever the network does" {
  play(() => {
    tab = household("Quispe").client.open_tab("/harvests")
    tab.click("Post a harvest")
    tab.type("Date", "2027-02-10")
    tab.type("Field", "Loma")
    tab.type("Work", "threshing")
    tab.type("Hands needed", "6")
    tab.click("Post")
    expect tab.is_visible("That date has already passed.")
    tab.type("Date", "2027-03-10")
    tab.set_network(each(:ok, :lost_request(1), :lost_reply(1)))
    tab.click("Post")
    scenarios.wait(45s)
    tab.click("Harvests")
    expect tab.texts(css(".harvest p")) == ["Threshing at Loma"]
  })
}
