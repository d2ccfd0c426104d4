import server/scenarios { wait }
import ./account { joined }
import ./main { play }
import ./village { household, march, post_harvest, secretary }

with scenarios

const cutting = HarvestDetails { field: "Pampa", hands: 4 }

test "a month lists just its own harvests, in order of date" {
  play(() => {
    (quispe, mamani) = (household("Quispe"), household("Mamani"))
    for day in [31, 1, 32, 0, 15] { _ = post_harvest(quispe, march(day)) }
    shown = mamani.client.send(Server.harvests.in_month(none)).harvests
    expect shown.map(it => (it.date.day, it.stage.name))
      == [(1, "today"), (15, "coming"), (31, "coming")]
    expect shown.all(it => it.host == "Quispe" and not it.is_ours)
  })
}

test "a date that's probably a slip is refused" {
  play(() => {
    (day, is_over, message) = each(
      (0, false, "That date has already passed."),
      (2, true, "That date hasn't come yet."),
      (800, false, "Choose a date this year or next."),
      (-9000, true, "Choose a date in the last 20 years."),
    )
    posting = Server.harvests.post(march(day), cutting, is_over)
    expect household("Quispe").client.send(posting) fails e and e.message == message
  })
}

test "it takes a household to post a harvest" {
  play(() => {
    for client in [joined("mal"), secretary()] {
      expect client.send(Server.harvests.post(march(5), cutting, false)) fails e
        and e.kind is :forbidden
    }
  })
}

test "only its host changes a harvest, and only until its day is over" {
  play(() => {
    (quispe, mamani) = (household("Quispe"), household("Mamani"))
    id = post_harvest(quispe, march(1))
    editing = Server.harvests.update(id, Edit.of(cutting, HarvestDetails { ..cutting, hands: 6 }))
    expect mamani.client.send(editing) fails e and e.message == "Only the host can do that."
    expect quispe.client.send(editing).hands == 6
    wait(24h)
    expect quispe.client.send(editing) fails e and e.message == "That harvest's date has passed."
  })
}
