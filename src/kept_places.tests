import tasks
import test_tabs { css }
import server/scenarios
import ../share/values { Hands }
import ./absences
import ./crews
import ./main { play }
import ./village {
  Family, ask_for, decline, four_households, march, move_to, offer, page, post_harvest, secretary,
  sign_up, take_back, work_for,
}

with scenarios, test_tabs

data Scene { condori: Family, huanca: Family, mamani: Family, quispe: Family, id: Text }

// Quispe's harvest is in 5 days, and it has asked Mamani for 3.
fn asked_for_three(need: Hands) -> Scene {
  (condori, huanca, mamani, quispe) = four_households()
  id = post_harvest(quispe, march(6), hands: need)
  ask_for(quispe, id, mamani, 3)
  Scene { condori, huanca, mamani, quispe, id }
}

const kept_through = "kept for households that the host has asked, through March 4."
const all_kept = "That crew's open places are {kept_through}"

fn kept_shown(client: scenarios.TestClient, id: Text) -> List<Text> {
  client.open_tab("/harvests/{id}").texts(css("#kept"))
}

// It's refused one more than `hands` because of the kept places, and then promises that many.
fn promises_at_most(family: Family, id: Text, hands: Hands) {
  expect sign_up(family, id, hands + 1) fails e and e.message.contains("Its other places are kept")
  sign_up(family, id, hands)
}

test "others may take only the places that aren't kept, until the request is answered" {
  play(() => {
    Scene { condori, huanca, mamani, quispe, id } = asked_for_three(need: 4)
    for client in [huanca.client, mamani.client, quispe.client, secretary()] {
      expect kept_shown(client, id)
        == ["3 open places are kept for those who have been asked, through Mar 4, 2027."]
    }

    expect sign_up(huanca, id, 2) fails e
      and e.message
        == "That crew has room for only 1 of your hands. Its other places are {kept_through}"
    sign_up(huanca, id, 1)
    expect sign_up(huanca, id, 2) fails e and e.message == all_kept
    sign_up(mamani, id, 2)
    expect kept_shown(condori.client, id) == []
    sign_up(condori, id, 1)
  })
}

test "places are kept through a restart, until the day before the harvest begins in Bolivia" {
  play(() => {
    Scene { huanca, id, .. } = asked_for_three(need: 3)
    scenarios.kill()
    scenarios.start([])
    expect sign_up(huanca, id, 1) fails e and e.message == all_kept
    midnight = march(5).start_of_day() + 4h
    scenarios.wait(midnight - 30s - Clock.now())
    expect sign_up(huanca, id, 1) fails e and e.message == all_kept
    scenarios.wait(midnight - Clock.now())
    expect kept_shown(huanca.client, id) == []
    sign_up(huanca, id, 3)
  })
}

test "nothing is kept for a household that's busy, has said no or is no longer asked" {
  play(() => {
    Scene { huanca, mamani, quispe, id, .. } = asked_for_three(need: 3)
    match each(0..4) {
      0 => mamani.client.send(Server.absences.add(march(6), none))
      1 => _ = post_harvest(mamani, march(6))
      2 => decline(mamani, id)
      else => take_back(quispe, id, mamani)
    }

    sign_up(huanca, id, 3)
  })
}

test "a request keeps no more places than its household has hands free" {
  play(() => {
    Scene { condori, huanca, mamani, id, .. } = asked_for_three(need: 3)
    sign_up(mamani, post_harvest(condori, march(6)), 2)
    promises_at_most(huanca, id, 2)
  })
}

test "a household may promise what it's asked for, even in kept places, and may always lower it" {
  play(() => {
    Scene { huanca, mamani, quispe, id, .. } = asked_for_three(need: 3)
    hands: Hands = each(1, 2)
    ask_for(quispe, id, huanca, hands)
    promises_at_most(huanca, id, hands)
    expect sign_up(mamani, id, 3) fails e
      and e.message == "That crew has room for only {3 - hands} of your hands."
    sign_up(huanca, id, 1)
    expect sign_up(huanca, id, 2) fails e and e.message == all_kept
  })
}

test "a request for more keeps no places, and after a move just the number that the village sees" {
  play(() => {
    (_, huanca, mamani, quispe) = four_households()
    work_for(quispe, host: mamani, march(-5), 3)
    id = post_harvest(quispe, march(6), hands: 3)
    sign_up(mamani, id, 1)
    ask_for(quispe, id, mamani, 2)
    if each(false, true) {
      move_to(quispe, id, march(9))
      expect kept_shown(huanca.client, id)
        == ["1 open place is kept for those who have been asked, through Mar 7, 2027."]
      promises_at_most(huanca, id, 2)
    } else {
      expect kept_shown(huanca.client, id) == []
      sign_up(huanca, id, 2)
    }
  })
}

test "a host may ask for more while the open places are all kept for others" {
  play(() => {
    Scene { huanca, mamani, quispe, id, .. } = asked_for_three(need: 4)
    work_for(quispe, host: huanca, march(-5), 2)
    sign_up(huanca, id, 1)
    ask_for(quispe, id, huanca, 1)
    expect sign_up(huanca, id, 2) fails e and e.message == all_kept
    take_back(quispe, id, mamani)
    sign_up(huanca, id, 2)
  })
}

test "a move keeps places afresh, even once keeping had ended" {
  play(() => {
    Scene { huanca, quispe, id, .. } = asked_for_three(need: 3)
    scenarios.wait(96h)
    move_to(quispe, id, march(7))
    expect sign_up(huanca, id, 1) fails e and e.message.ends_with("through March 5.")
  })
}

test "of two neighbors who go for the one place that isn't kept, just one gets it" {
  play(() => {
    Scene { condori, huanca, mamani, id, .. } = asked_for_three(need: 4)
    (families, seen) = ([condori, huanca], offer(huanca, id))
    simulate(only: [], () => {
      replies = tasks.map_index(2, i => families[i].client.post_call(Server.crews.promise(seen, 1)))
      expect replies.count(it => it.status() == 200) == 1
      expect replies.count(it => it.contains("open places are kept")) == 1
    })

    sign_up(mamani, id, 3)
  })
}

test "the page offers a household just the places that it may take, and says why" {
  play(() => {
    Scene { condori, huanca, mamani, quispe, id } = asked_for_three(need: 3)
    ask_for(quispe, id, huanca, 1)
    unasked = page(condori, id)
    expect unasked.has_text(css("#kept"), "3 open places")
    expect unasked.is_visible("The open places are kept for households that Quispe has asked.")
    expect unasked.count(css("#sign-up button")) == 0
    own = page(mamani, id)
    expect own.value("Hands") == "3" and own.count(css("#sign-up .alert")) == 0

    asked = page(huanca, id)
    expect asked.is_visible(
      "There's room for 1 more of your hands. The other open places are kept."
    )
    asked.click("Sign up")
    expect asked.is_visible("You've promised 1 hand")
      and asked.has_text(css("#kept"), "2 open places")
  })
}

test "a harvest is no chance to return a day while its open places are all kept for others" {
  play(() => {
    (need, chances) = each((3, 0), (4, 1))
    Scene { huanca, quispe, .. } = asked_for_three(need)
    work_for(quispe, host: huanca, march(-5), 1)
    expect huanca.client.open_tab("/").count(css("#chances a")) == chances
    scenarios.wait(96h)
    expect huanca.client.open_tab("/").count(css("#chances a")) == 1
  })
}
