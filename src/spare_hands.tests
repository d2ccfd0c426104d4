// What a host is told when the suggestions leave places over.
import calls { Edit }
import test_tabs { css }
import server/scenarios
import ../share/values { Hands, HarvestDetails, HouseholdDetails }
import ./absences
import ./crews
import ./harvests
import ./main { play }
import ./village {
  Family, ask_for, decline, edit_household, four_households, march, page, post_harvest,
  record_hands, reply, sign_up, suggested, work_for,
}

with scenarios, test_tabs

fn set_need(host: Family, id: Text, hands: Hands) {
  saved = host.client.send(Server.crews.of_harvest(id)).harvest.details
  _ = host.client.send(Server.harvests.update(id, Edit.of(saved, HarvestDetails {
    ..saved,
    hands,
  })))
}

// The households that are named as having spare hands, and then any warning.
fn told(host: Family, id: Text) -> List<Text> {
  tab = page(host, id)
  tab.texts(css(".spare li")) + tab.texts(css(".alert"))
}

fn short_by(hands: Str) -> Text {
  "The village is {hands} short that day. Another date may suit better."
}

test "households that promised all that was asked have spare hands, which only they can offer" {
  play(() => {
    (condori, huanca, mamani, quispe) = four_households()
    edit_household(condori, it => { it.phone = "71234567" })
    id = post_harvest(quispe, march(6), hands: 3)
    for helper in [condori, huanca, mamani] { ask_for(quispe, id, helper, 1) }
    for helper in [condori, huanca] { sign_up(helper, id, 1) }
    decline(mamani, id)

    tab = page(quispe, id)
    expect tab.texts(css(".alert")) == []
    expect tab.has_text(css(".spare"), "can offer them itself")
    spare: List<Text> = ["Condori 2 spare hands · 71234567", "Huanca 2 spare hands"]
    expect told(quispe, id) == spare
    expect ask_for(quispe, id, condori, 1) fails e and e.message.contains("already been asked")

    set_need(quispe, id, 8)
    expect told(quispe, id) == spare + [short_by("2 hands")]
    for helper in [condori, huanca] { sign_up(helper, id, 3) }
    expect told(quispe, id) == [short_by("2 hands")]
  })
}

test "a household that has yet to answer has spare hands, less those asked for at another field" {
  play(() => {
    (condori, huanca, mamani, quispe) = four_households()
    id = post_harvest(quispe, march(6), hands: 3)
    for helper in [condori, huanca, mamani] { ask_for(quispe, id, helper, 1) }
    expect told(quispe, id) == []

    set_need(quispe, id, 6)
    spare = ["Condori", "Huanca", "Mamani"].map(name => "{name} 2 spare hands")
    expect told(quispe, id) == spare
    set_need(quispe, id, 10)
    expect told(quispe, id) == spare + [short_by("1 hand")]

    ask_for(quispe, post_harvest(quispe, march(6), field: "Loma"), huanca, 2)
    expect told(quispe, id)
      == ["Condori 2 spare hands", "Mamani 2 spare hands", short_by("3 hands")]
  })
}

test "hands that are suggested aren't spare, and nor are those of a household that gave fewer" {
  play(() => {
    (condori, huanca, mamani, quispe) = four_households()
    work_for(quispe, host: mamani, march(-5), 2)
    id = post_harvest(quispe, march(6), hands: 10)
    sign_up(mamani, id, 1)
    huanca.client.send(Server.absences.add(march(6), none))
    ask_for(quispe, id, condori, 2)
    sign_up(condori, id, 1)
    expect page(quispe, id).is_visible("Ask for 1 more from Mamani")
    expect told(quispe, id) == ["Mamani 1 spare hand", short_by("6 hands")]
  })
}

test "a household has no spare hands once it's busy, or its day here has counted" {
  play(() => {
    (condori, huanca, mamani, quispe) = four_households()
    id = post_harvest(quispe, march(1), hands: 10)
    sign_up(condori, id, 1)
    for helper in [huanca, mamani] { ask_for(quispe, id, helper, 1) }
    record_hands(quispe, id, condori, 1)
    expect told(quispe, id).size == 4

    reply(condori, id, 1)
    _ = post_harvest(huanca, march(1))
    expect told(quispe, id) == ["Mamani 2 spare hands", short_by("6 hands")]
  })
}

test "a household that can't send more has no spare hands, and the village is short by those too" {
  play(() => {
    (_, _, mamani, quispe) = four_households()
    work_for(quispe, host: mamani, march(-5), 2)
    id = post_harvest(quispe, march(6), hands: 11)
    sign_up(mamani, id, 1)
    ask_for(quispe, id, mamani, 1)
    expect suggested(page(quispe, id)) == ["Condori: Ask for 3", "Huanca: Ask for 3"]
    expect told(quispe, id) == ["Mamani 1 spare hand", short_by("2 hands")]
    page(mamani, id).click("We can't send more")
    expect told(quispe, id) == [short_by("4 hands")]
  })
}

// This is one of README.md's limits.
test "kept places can block an offer of spare hands, when a host has two fields on one date" {
  play(() => {
    (condori, huanca, mamani, quispe) = four_households()
    pampa = post_harvest(quispe, march(6), hands: 1)
    loma = post_harvest(quispe, march(6), hands: 3, field: "Loma")
    ask_for(quispe, pampa, mamani, 1)
    ask_for(quispe, loma, mamani, 2)
    sign_up(condori, loma, 1)
    sign_up(mamani, post_harvest(huanca, march(6), hands: 3), 1)
    expect told(quispe, loma) == ["Condori 2 spare hands"]
    expect page(quispe, loma).has_text(css("#kept"), "2 open places are kept")
    expect sign_up(condori, loma, 2) fails e
      and e.message
        == "That crew's open places are kept for households that the host has asked, through March 4."
  })
}
