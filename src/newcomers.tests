import server/scenarios
import ../share/values { Name }
import ./account { joined }
import ./main { play }
import ./village { agree_to_question, apply, household, secretary, settle }

with scenarios

test "a newcomer can't let themselves in, and nor can a neighbor" {
  play(() => {
    (quispe, mal) = (household("Quispe"), joined("mal"))
    letting_in = Server.newcomers.let_in(apply(mal, "Quispe"), quispe.id)
    expect mal.send(letting_in) fails e and e.kind is :forbidden
    expect quispe.client.send(letting_in) fails e and e.kind is :forbidden
  })
}

test "someone who joins a household doesn't change its details" {
  play(() => {
    (quispe, son) = (household("Quispe", hands: 4), joined("wilber"))
    application = apply(son, "quispe", hands: 9)
    expect secretary().send(Server.newcomers.waiting())[0].applicant.namesake_id == quispe.id
    expect secretary().send(Server.newcomers.let_in(application, none)) fails e
      and e.kind is :invalid
    secretary().send(Server.newcomers.let_in(application, quispe.id))
    agree_to_question(quispe)
    expect son.send(Server.households.ours()).details.hands == 4
    expect apply(son, "Another") fails e
      and e.message == "You've already been let into a household."
  })
}

test "an application that has changed since the secretary read it isn't let in" {
  play(() => {
    rosa = joined("rosa")
    as_read = apply(rosa, "Quispe")
    _ = apply(rosa, "Mamani")
    expect secretary().send(Server.newcomers.let_in(as_read, none)) fails e
      and e.code == "changed_elsewhere"
  })
}

test "a secretary can add their own household, but can't walk into another" {
  play(() => {
    quispe = household("Quispe")
    walking_in = Server.newcomers.let_in(apply(secretary(), "Quispe"), quispe.id)
    expect secretary().send(walking_in) fails e and e.kind is :forbidden
    expect settle(secretary(), "Ticona").id != quispe.id
  })
}

test "of two saved households that read the same, the desk offers the one that's spelled as typed" {
  names: List<Name> = ["Ch'uqi", "Ch´uqi"]
  var db = State {}
  for name in names {
    db.households.put(name, Household { details: HouseholdDetails { name, hands: 3 } })
  }

  for name in names { expect namesake(db, name) == name }
}
