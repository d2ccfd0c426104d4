import test_tabs { css }
import server/scenarios
import ./main { play }
import ./village { household, march, occasion, offer, post_harvest, sign_up }
import ./crews

with scenarios, test_tabs

test "moving a harvest frees its crew and asks them again, and a late promise doesn't follow it" {
  play(() => {
    (quispe, mamani) = (household("Quispe"), household("Mamani"))
    id = post_harvest(quispe, march(5))
    old_date = offer(mamani, id)
    sign_up(mamani, id, 3)
    tab = quispe.client.open_tab("/harvests/{id}")
    tab.click("Change date")
    tab.type("New date", "2027-03-08")
    tab.click("Move it")
    expect tab.is_visible("Hosted by Quispe · Monday, March 8, 2027")
    expect tab.texts(css("#crew .badge")) == ["Asked for 3"] and tab.is_visible("0 of 4 hands")
    expect mamani.client.open_tab("/").is_visible("Moved from Mar 5, 2027")

    expect mamani.client.send(Server.crews.promise(old_date, 1)) fails e
      and e.message == "That harvest has moved to another date."
    sign_up(mamani, post_harvest(quispe, march(5)), 3)
    sign_up(mamani, id, 3)
  })
}

test "calling a harvest off frees its crew and closes it" {
  play(() => {
    (quispe, mamani) = (household("Quispe"), household("Mamani"))
    id = post_harvest(quispe, march(5))
    sign_up(mamani, id, 3)
    tab = quispe.client.open_tab("/harvests/{id}")
    tab.click("Call off")
    tab.click("Call it off")
    expect tab.is_visible("This harvest has been called off.")
    expect sign_up(mamani, id, 1) fails e and e.message == "That harvest has been called off."
    expect quispe.client.send(Server.rescheduling.move(occasion(quispe, id), march(9))) fails e
      and e.message == "That harvest has been called off."
    sign_up(mamani, post_harvest(quispe, march(5)), 3)
  })
}

test "only the host reschedules, and not into the past" {
  play(() => {
    (quispe, mamani) = (household("Quispe"), household("Mamani"))
    seen = occasion(quispe, post_harvest(quispe, march(5)))
    expect mamani.client.send(Server.rescheduling.call_off(seen)) fails e and e.kind is :forbidden
    expect mamani.client.send(Server.rescheduling.move(seen, march(9))) fails e
      and e.kind is :forbidden
    expect quispe.client.send(Server.rescheduling.move(seen, march(0))) fails e
      and e.message == "That date has already passed."
  })
}
