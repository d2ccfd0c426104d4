import test_tabs { css }
import server/scenarios
import ./main { play }
import ./village {
  ask_for, call_off, household, march, post_harvest, record_hands, reply, sign_up, work_for,
}

with scenarios, test_tabs

test "the first screen sorts the coming harvests by what they mean to the household" {
  play(() => {
    (quispe, mamani, condori) = (household("Quispe"), household("Mamani"), household("Condori"))
    work_for(mamani, host: quispe, march(-5), 2)
    _ = post_harvest(quispe, march(9), field: "Own")
    _ = post_harvest(mamani, march(4), field: "Owed")
    clash = post_harvest(mamani, march(9), field: "Clash")
    _ = post_harvest(condori, march(4), field: "Unrelated")
    sign_up(quispe, post_harvest(condori, march(6), field: "Promised"), 1)
    asked = post_harvest(mamani, march(7), field: "Asked")
    ask_for(mamani, asked, quispe, 2)
    rained_out = post_harvest(mamani, march(8), field: "Rain")
    sign_up(quispe, rained_out, 1)
    call_off(mamani, rained_out)

    tab = quispe.client.open_tab("/")
    expect tab.texts(css(".stats dd")) == ["0 days", "2 days", "0 days"]
    expect tab.texts(css("#asked p")) == ["Cutting at Asked"]
    expect tab.texts(css("#coming .badge")) == ["You promised 1 hand", "Called off", "Your harvest"]
    expect tab.texts(css("#chances p")) == ["Cutting at Owed"]

    tab.click(css("#asked a"))
    expect tab.is_visible("Mamani asks you for 2 hands")
      and tab.is_visible("You owe Mamani 2 days.")
    tab.click("Sign up")
    expect tab.is_visible("You've promised 2 hands")
    tab.visit("/harvests/{clash}")
    expect tab.is_visible("Your household has its own harvest that day.")
  })
}

test "a day passes from the host's list to the helper's, and then into the totals" {
  play(() => {
    (quispe, mamani) = (household("Quispe"), household("Mamani"))
    id = post_harvest(quispe, march(1))
    sign_up(mamani, id, 2)
    sign_up(mamani, post_harvest(quispe, march(2), field: "Tomorrow"), 2)
    host = quispe.client.open_tab("/")
    expect host.texts(css("#to-record p")) == ["Cutting at Pampa"]
    record_hands(quispe, id, mamani, 2)
    host.reload()
    expect host.texts(css("h2")) == ["Waiting for others", "Your coming days"]

    helper = mamani.client.open_tab("/")
    expect helper.texts(css("h2")) == ["Is this right?", "Your coming days"]
    expect helper.texts(css(".stats dd"))[0] == "0 days"
    helper.click("Yes, 2 hands came")
    expect helper.texts(css(".stats dd"))[0] == "2 days" and helper.count(css(".entry")) == 0
  })
}

test "a dispute waits for the secretary, and a full crew is no chance to return a day" {
  play(() => {
    (quispe, mamani, condori) = (household("Quispe"), household("Mamani"), household("Condori"))
    work_for(mamani, host: quispe, march(-5), 2)
    sign_up(condori, post_harvest(mamani, march(4), hands: 2), 2)
    disputed = post_harvest(quispe, march(0))
    record_hands(quispe, disputed, mamani, 1)
    reply(mamani, disputed, 2)
    expect quispe.client.open_tab("/").texts(css("h2")) == ["Waiting for others"]
  })
}
