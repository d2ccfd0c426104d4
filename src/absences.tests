import test_tabs { css }
import server/scenarios
import ./crews
import ./main { play }
import ./village { household, march, post_harvest, sign_up }

with scenarios, test_tabs

test "a household adds days away, and only it can remove them" {
  play(() => {
    (quispe, mamani) = (household("Quispe"), household("Mamani"))
    quispe.client.send(Server.absences.add(march(10), march(12)))
    tab = quispe.client.open_tab("/household")
    tab.type("First day", "2027-03-04")
    tab.click("Add")
    mamani.client.send(Server.absences.remove(quispe.client.send(Server.absences.ours())[1].id))
    expect tab.texts(css("#away li div")) == ["Mar 4, 2027", "Mar 10, 2027 to Mar 12, 2027"]
    tab.click("Remove Mar 4, 2027")
    expect tab.texts(css("#away li div")) == ["Mar 10, 2027 to Mar 12, 2027"]
  })
}

test "days away can't be backward, over, or on top of a promise" {
  play(() => {
    (quispe, mamani) = (household("Quispe"), household("Mamani"))
    sign_up(mamani, post_harvest(quispe, march(5)), 1)
    (first, last, message) = each(
      (9, 8, "The last day can't be before the first."),
      (-3, 0, "Those days have already passed."),
      (3, 5, "You've promised hands for March 5. Tell that host first."),
    )
    expect mamani.client.send(Server.absences.add(march(first), march(last))) fails e
      and e.message == message
  })
}

test "a household is away from its first day to its last, and not on the days beside them" {
  play(() => {
    (quispe, mamani) = (household("Quispe"), household("Mamani"))
    mamani.client.send(Server.absences.add(march(5), march(7)))
    reasons = [4, 5, 7, 8].map(day => {
      crew = mamani.client.send(Server.crews.of_harvest(post_harvest(quispe, march(day))))
      crew.our_day?.why_busy else ""
    })

    expect reasons == ["", "is away", "is away", ""]
  })
}
