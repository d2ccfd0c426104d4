// Joining or leaving a household, which takes two people.
import tasks
import server/scenarios { TestClient }
import ./account { joined }
import ./entries
import ./harvests
import ./households
import ./main { play }
import ./newcomers
import ./people { invited }
import ./village {
  Family, agree_to_question, apply, entry_at, household, march, person_of, post_harvest,
  questions_for, record_hands, secretary, secretarys_household,
}

with scenarios

test "one secretary can't put a second account in a household, and confirm days with it" {
  play(() => {
    (quispe, mamani, rosa) = (secretarys_household("Quispe"), household("Mamani"), joined("Rosa"))
    quispe.client.send(Server.newcomers.let_in(apply(rosa, "Mamani"), mamani.id))
    expect not rosa.send(Server.newcomers.standing()).is_in_village
    id = post_harvest(quispe, march(0))
    expect rosa.send(Server.entries.report(id, 99)) fails e and e.kind is :forbidden
  })
}

test "one secretary can't take a helper out before it reports" {
  play(() => {
    (quispe, mamani) = (secretarys_household("Quispe"), household("Mamani"))
    id = post_harvest(quispe, march(0))
    quispe.client.send(Server.households.take_out(mamani.id, person_of(mamani)))
    expect mamani.client.send(Server.entries.report(id, 2)) succeeds
  })
}

test "a secretary can't disable a helper before it reports" {
  play(() => {
    (quispe, mamani) = (secretarys_household("Quispe"), household("Mamani"))
    id = post_harvest(quispe, march(0))
    expect quispe.client.send(Server.people.set_disabled(person_of(mamani), true)) fails e
      and e.message == "Only an admin can disable someone who is in a household."
    mamani.client.send(Server.entries.report(id, 2))
  })
}

// ## The second person

fn on_desk(client: TestClient) -> List<Question> { client.send(Server.proposals.waiting()) }

fn home_of(client: TestClient) -> Text? { client.send(Server.newcomers.standing()).household }

// Quispe, a secretary, has let Rosa into Mamani.
fn rosa_is_proposed() -> (Family, Family, TestClient, Seen<Question>) {
  (quispe, mamani, rosa) = (secretarys_household("Quispe"), household("Mamani"), joined("Rosa"))
  quispe.client.send(Server.newcomers.let_in(apply(rosa, "Mamani"), mamani.id))
  seen = Seen.of(questions_for(mamani)[0])
  (quispe, mamani, rosa, seen)
}

test "a newcomer who has been proposed still only waits, until the household agrees" {
  play(() => {
    (quispe, mamani, rosa) = (secretarys_household("Quispe"), household("Mamani"), joined("Rosa"))
    id = post_harvest(quispe, march(0))
    record_hands(quispe, id, mamani, 99)
    application = apply(rosa, "Mamani")
    earlier = rosa.send(Server.newcomers.standing())
    quispe.client.send(Server.newcomers.let_in(application, mamani.id))
    expect rosa.send(Server.newcomers.standing()) == earlier
    expect rosa.send(Server.harvests.in_month(none)) fails e and e.kind is :forbidden
    expect post_harvest(Family { client: rosa, id: mamani.id }, march(5)) fails e
      and e.kind is :forbidden
    expect rosa.send(Server.entries.answer(Seen.of(entry_at(quispe, id).figures), 99)) fails e
      and e.kind is :forbidden

    agree_to_question(mamani)
    expect home_of(rosa) == "Mamani"
    expect on_desk(quispe.client).is_empty()
    expect quispe.client.send(Server.newcomers.waiting()).is_empty()
  })
}

test "the proposer can't agree too, and a neighbor or the newcomer can't see or answer it" {
  play(() => {
    ((quispe, mamani, rosa, seen), condori) = (rosa_is_proposed(), household("Condori"))
    expect quispe.client.send(Server.proposals.agree(Seen.of(on_desk(quispe.client)[0]))) fails e
      and e.message == "You proposed that, so someone else has to agree."
    expect quispe.client.send(Server.newcomers.let_in(apply(rosa, "Mamani"), mamani.id)) fails e
      and e.message == "A question about them is already waiting for an answer."
    expect questions_for(condori).is_empty() and questions_for(quispe).is_empty()
    for call in [Server.proposals.agree(seen), Server.proposals.refuse(seen)] {
      expect condori.client.send(call) fails e and e.kind is :not_found
      expect rosa.send(call) fails e and e.kind is :forbidden
    }

    expect home_of(rosa) is none and questions_for(mamani) == [seen.value]
  })
}

test "a secretary who is being let in isn't the second, and doesn't see the question" {
  play(() => {
    (mamani, (rosa, _)) = (household("Mamani"), invited("Rosa", :secretary))
    secretary().send(Server.newcomers.let_in(apply(rosa, "Mamani"), mamani.id))
    expect on_desk(rosa).is_empty()
    expect rosa.send(Server.proposals.agree(Seen.of(questions_for(mamani)[0]))) fails e
      and e.kind is :not_found
  })
}

test "a refusal ends the question, and another secretary can agree when it's proposed again" {
  play(() => {
    ((quispe, mamani, rosa, seen), huanca) = (rosa_is_proposed(), secretarys_household("Huanca"))
    refuser = each(copy mamani.client, copy huanca.client, copy quispe.client)
    shown = if home_of(refuser) == "Quispe" { Seen.of(on_desk(refuser)[0]) } else { copy seen }
    refuser.send(Server.proposals.refuse(shown))
    expect on_desk(huanca.client).is_empty()
    expect huanca.client.send(Server.proposals.agree(seen)) fails e and e.kind is :not_found

    still_waiting = quispe.client.send(Server.newcomers.waiting())[0].applicant
    quispe.client.send(Server.newcomers.let_in(Seen.of(still_waiting), mamani.id))
    expect home_of(rosa) is none
    huanca.client.send(Server.proposals.agree(Seen.of(on_desk(huanca.client)[0])))
    expect home_of(rosa) == "Mamani"
  })
}

test "a secretary needs no second for their own household, or for a new one" {
  play(() => {
    (quispe, luis, ana) = (secretarys_household("Quispe"), joined("Luis"), joined("Ana"))
    quispe.client.send(Server.newcomers.let_in(apply(luis, "Quispe"), quispe.id))
    quispe.client.send(Server.newcomers.let_in(apply(ana, "Vilca"), none))
    expect home_of(luis) == "Quispe" and home_of(ana) == "Vilca"

    members = luis.send(Server.households.ours()).members
    luis_id = (members.first_where(it => it.name == "Luis") else never).id
    quispe.client.send(Server.households.take_out(quispe.id, luis_id))
    expect home_of(luis) is none and on_desk(quispe.client).is_empty()
  })
}

type Ending = changes_her_application | is_turned_away | joins_the_secretary

test "a question ends with the application that it was about" {
  play(() => {
    (quispe, mamani, rosa, seen) = rosa_is_proposed()
    application = Seen.of(quispe.client.send(Server.newcomers.waiting())[0].applicant)
    match each(Ending.all) {
      :changes_her_application => _ = apply(rosa, "Mamani", hands: 4)
      :is_turned_away => quispe.client.send(Server.newcomers.turn_away(application))
      :joins_the_secretary => quispe.client.send(Server.newcomers.let_in(application, quispe.id))
    }

    expect on_desk(quispe.client).is_empty()
    expect mamani.client.send(Server.proposals.agree(seen)) fails e and e.kind is :not_found
  })
}

test "a secretary whose screen is behind doesn't agree to another household" {
  play(() => {
    ((quispe, mamani, rosa, seen), condori) = (rosa_is_proposed(), household("Condori"))
    mamani.client.send(Server.proposals.refuse(seen))
    quispe.client.send(Server.newcomers.let_in(apply(rosa, "Mamani"), condori.id))
    expect secretary().send(Server.proposals.agree(seen)) fails e and e.code == "changed_elsewhere"
  })
}

test "of a yes and a no at once, just the first is taken" {
  play(() => {
    ((_, mamani, rosa, seen), admin) = (rosa_is_proposed(), secretary())
    simulate(only: [], () => {
      replies = tasks.map_index(2, i => {
        if i == 0 {
          admin.post_call(Server.proposals.agree(seen))
        } else {
          mamani.client.post_call(Server.proposals.refuse(seen))
        }
      })

      expect replies.map(reply => reply.status()).sorted() == [200, 404]
      expect (home_of(rosa) == "Mamani") == (replies[0].status() == 200)
    })
  })
}

test "a question about taking someone out outlasts a restart, and another secretary agrees" {
  play(() => {
    (quispe, huanca) = (secretarys_household("Quispe"), secretarys_household("Huanca"))
    mamani = household("Mamani")
    (id, person_id) = (post_harvest(quispe, march(0)), person_of(mamani))
    quispe.client.send(Server.households.take_out(mamani.id, person_id))
    mamani.client.send(Server.entries.report(id, 2))
    scenarios.kill()
    scenarios.start([])
    [question] = on_desk(huanca.client) else never
    expect (question.step, question.email) == (Step.take_out, "Mamani@example.com")
    huanca.client.send(Server.proposals.agree(Seen.of(question)))
    expect home_of(mamani.client) is none
    quispe.client.send(Server.people.set_disabled(person_id, true))
    quispe.client.send(Server.people.set_disabled(person_id, false))
  })
}

test "an admin can disable someone who is in a household" {
  play(() => {
    mamani = household("Mamani")
    secretary().send(Server.people.set_disabled(person_of(mamani), true))
    expect home_of(mamani.client) fails e and e.kind is :signed_out
  })
}
