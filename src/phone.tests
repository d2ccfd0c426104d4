// The page on a phone, with the longest names that people can type.
import test_tabs { css }
import server/scenarios
import ../share/values { Name }
import ./account { joined }
import ./main { play }
import ./newcomers
import ./village {
  apply, ask_for, household, march, page, post_harvest, record_hands, secretary,
  secretarys_household, take_back, work_for,
}

with scenarios, test_tabs

fn longest(letter: Str) -> Name { Name.of(letter.repeat(60)) else never }

test "a field's long name wraps in its harvest's heading" {
  play(() => {
    quispe = household("Quispe")
    tab = page(quispe, post_harvest(quispe, march(5), field: longest("m")))
    tab.resize(390, 800)
    expect not tab.overflows_horizontally(css("html"))
    expect not tab.overflows_horizontally(css("h1"))
  })
}

test "no screen scrolls sideways, whichever names are on it" {
  set_time_limit(2m)
  play(() => {
    (host, helper) = (secretarys_household(longest("q")), household(longest("w")))
    (other, _) = (household(longest("o")), household(longest("d")))
    work_for(host, host: helper, march(-5), 2)
    id = post_harvest(host, march(1), field: longest("m"))
    _ = post_harvest(other, march(1))
    ask_for(host, id, helper, 1)
    record_hands(host, id, helper, 1)
    newcomer = joined(longest("n"))
    secretary().send(Server.newcomers.let_in(apply(newcomer, longest("w")), helper.id))
    _ = apply(joined(longest("u")), longest("u"))

    later = post_harvest(host, march(6), hands: 2)
    for family in [helper, other] { ask_for(host, later, family, 2) }
    take_back(host, later, helper)

    shared: List<Text> = [
      "/",
      "/harvests",
      "/harvests/{id}",
      "/harvests/{later}",
      "/book",
      "/household",
    ]
    visits: List<(scenarios.TestClient, List<Text>)> = [
      (host.client, shared + ["/book/{helper.id}", "/desk", "/people"]),
      (helper.client, shared),
      (newcomer, ["/"]),
    ]

    var too_wide = List<Text>()
    for (client, addresses) in visits {
      tab = client.open_tab("/")
      tab.resize(390, 800)
      for address in addresses {
        tab.visit(address)
        if tab.overflows_horizontally(css("html")) { too_wide.push(address) }
      }
    }

    expect too_wide == []
  })
}

test "the lines about who else is asking can be read, however long the names are" {
  play(() => {
    (apaza, condori) = (household(longest("a")), household(longest("c")))
    (mamani, quispe) = (household(longest("m")), household(longest("q")))
    _ = household(longest("h"))
    work_for(quispe, host: mamani, march(-5), 2)
    id = post_harvest(quispe, march(6), hands: 2)
    for hands in [2, 1] {
      ask_for(condori, post_harvest(condori, march(6)), mamani, hands)
    }

    ask_for(apaza, post_harvest(apaza, march(6)), mamani, 3)

    // The lines are in the suggestions until Quispe asks too, and then in the crew.
    if each(false, true) { ask_for(quispe, id, mamani, 2) }
    tab = page(quispe, id)
    tab.resize(390, 800)
    expect tab.texts(css(".also-asked"))
      == ["Also asked by {longest("a")} for 3", "Also asked by {longest("c")} for 3"]
    expect not tab.overflows_horizontally(css("html"))
    for letter in ["a", "c"] {
      line = css(".also-asked", showing: longest(letter))
      expect not tab.overflows_horizontally(line)
      box = tab.bounding_box(line)
      expect box.x >= 0 and box.x + box.width <= 390 and box.width >= 130
    }
  })
}

test "a household that has spare hands can be read, however long its name is" {
  play(() => {
    (mamani, quispe) = (household(longest("m")), household("Quispe"))
    id = post_harvest(quispe, march(6), hands: 5)
    ask_for(quispe, id, mamani, 1)
    tab = page(quispe, id)
    tab.resize(390, 800)
    expect tab.texts(css(".spare li")) == ["{longest("m")} 2 spare hands"]
    expect not tab.overflows_horizontally(css("html"))
    expect not tab.overflows_horizontally(css(".spare"))
  })
}
