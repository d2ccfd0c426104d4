// Recording, confirming and correcting, through the page.
import test_tabs { css }
import server/scenarios { wait }
import ./main { play }
import ./village { household, march, page, post_harvest, secretary, sign_up }

with scenarios, test_tabs

test "a dispute goes from the roll call to the secretary, and back to both households" {
  play(() => {
    (quispe, mamani) = (household("Quispe"), household("Mamani"))
    id = post_harvest(quispe, march(1))
    sign_up(mamani, id, 3)
    host = page(quispe, id)
    expect host.value("Hands from Mamani") == "3"
    host.type("Hands from Mamani", "1")
    host.click("Record Mamani")
    expect host.is_visible("Waiting for Mamani") and not host.is_visible("Call off")

    helper = page(mamani, id)
    helper.click("Give another number")
    helper.type(css(".entry [name=hands]"), "3")
    helper.type("What happened?", "Two came late.")
    helper.click("Send")

    desk = secretary().open_tab("/desk")
    expect desk.texts(css(".entry strong")) == ["1 hand came", "3 hands came"]
    expect desk.texts(css(".entry q")) == ["Two came late."]
    desk.type(css(".entry [name=hands]"), "2")
    desk.type("Reason", "Two half days.")
    desk.click("Correct")
    expect desk.texts(css("[role=tab]")) == ["Disputed (0)", "Corrected (1)", "Unanswered (0)"]

    // The button's number has changed under the helper's finger, so their first press is stopped.
    wait(5s)
    helper.click("Yes, 2 hands came")
    expect helper.has_text(css("body"), "has changed since")
    helper.click("Yes, 2 hands came")
    expect helper.is_visible("Corrected, to be confirmed")
    host.reload()
    host.click("Yes, 2 hands came")
    expect host.is_visible("Confirmed by both")
  })
}

test "at an earlier harvest, the host adds one helper and another speaks up" {
  play(() => {
    (quispe, mamani, _) = (household("Quispe"), household("Mamani"), household("Condori"))
    address = "/harvests/{post_harvest(quispe, march(-300))}"
    helper = mamani.client.open_tab(address)
    helper.type("How many", "2")
    helper.click("We came")

    host = quispe.client.open_tab(address)
    host.type("Another household", "Condori")
    host.click("Add")
    host.set_network(:lost_reply(1))
    host.click("Yes, 2 hands came")
    wait(45s)
    expect host.texts(css(".entry h3")) == ["Condori helped Quispe", "Mamani helped Quispe"]
    expect host.texts(css(".entry .badge")) == ["Waiting for Condori", "Confirmed by both"]
    expect not host.screen().contains("it's final")
  })
}
