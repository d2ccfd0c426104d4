import calls { Edit }
import tasks
import server/scenarios { kill, start, wait }
import ../share/values { HarvestDetails, HouseholdDetails }
import ./account { joined }
import ./main { play }
import ./village {
  Family, decline, household, housemate, march, offer, post_harvest, set_hands, sign_up,
}

with scenarios

fn crew_size(family: Family, id: Text) -> Int {
  family.client.send(Server.crews.of_harvest(id)).harvest.promised
}

test "a household's hands are shared among the harvests of one date" {
  play(() => {
    (quispe, condori, mamani) = (household("Quispe"), household("Condori"), household("Mamani"))
    (first, second) = (post_harvest(quispe, march(5)), post_harvest(condori, march(5)))
    sign_up(mamani, first, 2)
    expect sign_up(mamani, second, 2) fails e
      and e.message == "Your household has only 1 hand free that day."
    sign_up(mamani, first, 3)
    expect sign_up(mamani, second, 1) fails e
      and e.message == "Your household has no hands free that day."
    sign_up(mamani, post_harvest(condori, march(6)), 3)

    decline(mamani, first)
    sign_up(mamani, second, 3)
    expect (crew_size(quispe, first), crew_size(quispe, second)) == (0, 3)
  })
}

test "a household can't shrink below what it has promised, until that day is over" {
  play(() => {
    (quispe, mamani) = (household("Quispe"), household("Mamani"))
    sign_up(mamani, post_harvest(quispe, march(1)), 2)
    set_hands(mamani, 2)
    expect set_hands(mamani, 1) fails e
      and e.message == "You've promised 2 hands for March 1. Take some back first."
    wait(24h)
    set_hands(mamani, 1)
  })
}

test "a crew takes no more than its host needs, and the host can't need fewer than it has" {
  play(() => {
    (quispe, condori, mamani) = (household("Quispe"), household("Condori"), household("Mamani"))
    id = post_harvest(quispe, march(5), hands: 4)
    sign_up(mamani, id, 3)
    expect sign_up(condori, id, 2) fails e
      and e.message == "That crew has room for only 1 of your hands."
    saved = HarvestDetails { field: "Pampa", hands: 4 }
    shrinking = Server.harvests.update(id, Edit.of(saved, HarvestDetails { ..saved, hands: 2 }))
    expect quispe.client.send(shrinking) fails e
      and e.message == "Neighbors have already promised 3."
  })
}

test "nobody signs up as the host, as a stranger or after the day" {
  play(() => {
    (quispe, mamani) = (household("Quispe"), household("Mamani"))
    id = post_harvest(quispe, march(1))
    expect sign_up(quispe, id, 1) fails e and e.message == "That's your own harvest."
    expect joined("mal").send(Server.crews.promise(offer(quispe, id), 1)) fails e
      and e.kind is :forbidden
    sign_up(mamani, id, 1)
    wait(24h)
    expect sign_up(mamani, id, 2) fails e and e.message == "That harvest's date has passed."
    expect decline(mamani, id) fails e and e.message == "That harvest's date has passed."
  })
}

test "of five promises at once from a household of three, exactly three are taken" {
  play(() => {
    (quispe, mamani) = (household("Quispe"), household("Mamani", hands: 3))
    var offers = List<Seen<Offer>>()
    for _ in 0..5 { offers.push(offer(mamani, post_harvest(quispe, march(5)))) }

    simulate(only: [], () => {
      replies = tasks.map_index(5, i => mamani.client.post_call(Server.crews.promise(offers[i], 1)))
      expect replies.count(reply => reply.status() == 200) == 3
      expect replies.count(reply => reply.contains("no hands free")) == 2
    })
  })
}

test "promised hands are still promised after a restart" {
  play(() => {
    (quispe, mamani) = (household("Quispe"), household("Mamani"))
    sign_up(mamani, post_harvest(quispe, march(5)), 3)
    kill()
    start([])
    expect sign_up(mamani, post_harvest(quispe, march(5)), 1) fails e
      and e.message.contains("no hands free")
  })
}

test "a relative whose screen is behind doesn't undo the household's promise" {
  play(() => {
    (id, mamani) = (post_harvest(household("Quispe"), march(5)), household("Mamani"))
    son = housemate(mamani, "Wilber")
    behind = offer(son, id)
    sign_up(mamani, id, 3)
    expect son.client.send(
      each(Server.crews.promise(behind, 1), Server.crews.decline(behind))
    ) fails e and e.message == "Someone in your household has just changed its promise."
    expect crew_size(mamani, id) == 3
  })
}
