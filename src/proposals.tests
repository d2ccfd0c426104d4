// Joining or leaving a household, which takes two people.
import server/scenarios
import ./account { joined }
import ./entries
import ./households
import ./main { play }
import ./newcomers
import ./people
import ./village { apply, household, march, person_of, post_harvest, secretarys_household }

with scenarios

test "one secretary can't put a second account in a household, and confirm days with it" {
  play(() => {
    (quispe, mamani, rosa) = (secretarys_household("Quispe"), household("Mamani"), joined("Rosa"))
    quispe.client.send(Server.newcomers.let_in(apply(rosa, "Mamani"), mamani.id))
    expect not rosa.send(Server.newcomers.standing()).is_in_village
    id = post_harvest(quispe, march(0))
    expect rosa.send(Server.entries.report(id, 99)) fails e and e.kind is :forbidden
  })
}

test "one secretary can't take a helper out before it reports" {
  play(() => {
    (quispe, mamani) = (secretarys_household("Quispe"), household("Mamani"))
    id = post_harvest(quispe, march(0))
    quispe.client.send(Server.households.take_out(mamani.id, person_of(mamani)))
    expect mamani.client.send(Server.entries.report(id, 2)) succeeds
  })
}

test "a secretary can't disable a helper before it reports" {
  play(() => {
    (quispe, mamani) = (secretarys_household("Quispe"), household("Mamani"))
    id = post_harvest(quispe, march(0))
    expect quispe.client.send(Server.people.set_disabled(person_of(mamani), true)) fails e
      and e.message == "Only an admin can disable someone who is in a household."
    mamani.client.send(Server.entries.report(id, 2))
  })
}
