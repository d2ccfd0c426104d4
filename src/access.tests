import calls { Edit, Seen }
import server/access_test { Customer }
import server/scenarios { anonymous }
import server/two_worlds
import ../share/values { HarvestDetails }
import ./account { joined, signed_in }
import ./asking
import ./crews
import ./desk
import ./entries
import ./harvests
import ./households
import ./main { play }
import ./newcomers
import ./people { invited }
import ./proposals
import ./village {
  Family, apply, ask_for, call_off, decline, entry_at, household, housemate, march, move_to,
  occasion, offer, person_of, post_harvest, questions_for, record_hands, reply, request_to, sign_up,
  take_back, work_for,
}

// This fails if a user can see or change what's another's, or use what's only for staff. It finds
// each export by itself. What the village is meant to share is listed here.
test "each route keeps users apart" with scenarios {
  set_time_limit(5m)
  access_test.run(play, set_up_users, [
    :shared("/_calls/account/join"),
    :shared("/_calls/reset/*"),
    :shared_input("/_calls/account/change_password", "new_password"),  // Any text will do.
    :shared_reply("/_calls/households/list"),
    :shared_reply("/_calls/today/overview"),
    :shared("/_calls/asking/plan"),  // It names every neighbor, and anyone but the host gets none.
    :shared("/_calls/book/*"),       // It lists every neighbor.
    :shared("/_calls/crews/*"),      // Anyone in the village may see a crew and sign up for it.
    :shared_reply("/_calls/harvests/in_month"),
    :shared_reply("/_calls/also_asked/other_hosts"),  // It has requests that any crew shows.
    // A host may ask or record any neighbor, and any neighbor may say that they came.
    :shared_input("/_calls/asking/ask", "household_id"),
    :shared_input("/_calls/entries/record", "helper_id"),
    :shared_input("/_calls/entries/report", "id"),
    :shared_input("/_calls/entries/of_harvest", "id"),
  ])
}

// The test above lets a `:shared` route send anything. This one plays a scene twice, changing only
// a secret, and fails if any route then sends an outsider something different.
test "only staff can tell what a member's email address is" with scenarios {
  set_time_limit(5m)
  two_worlds.run(play, worlds => {
    (admin, (bo, _)) = (signed_in("admin"), invited("bo"))
    _ = worlds.secretly_either(
      owner: admin,
      outsiders: [bo, anonymous()],
      () => admin.post_call(Server.people.invite("Ann", "ann@example.com", :member)),
      () => admin.post_call(Server.people.invite("Ann", "amy@example.com", :member)),
    )
  })
}

test "no neighbor or secretary can tell how many days two households have confirmed"
    with scenarios {
  set_time_limit(5m)
  two_worlds.run(play, worlds => {
    (quispe, mamani, condori) = (household("quispe"), household("mamani"), household("condori"))
    id = post_harvest(quispe, march(1))
    _ = post_harvest(condori, march(5))
    _ = worlds.secretly_either(
      owner: quispe.client,
      outsiders: [copy condori.client, signed_in("admin")],
      () => confirm_days(quispe, mamani, id, 1),
      () => confirm_days(quispe, mamani, id, 3),
    )
  })
}

// The proofs list their exports by hand, and this finds a new one by itself. The entries that stay
// open are on the desk, whose order isn't proved.
test "no neighbor or secretary can tell that two households have confirmed a day at all"
    with scenarios {
  set_time_limit(5m)
  two_worlds.run(play, worlds => {
    (quispe, mamani, condori) = (household("quispe"), household("mamani"), household("condori"))
    ids = [-1, 0, 1].map(day => post_harvest(quispe, march(day)))
    for id in ids { record_hands(quispe, id, condori, 1) }
    _ = worlds.secretly(
      owner: quispe.client,
      outsiders: [copy condori.client, signed_in("admin")],
      () => confirm_days(quispe, mamani, ids[1], 2),
    )
  })
}

test "no neighbor or secretary can tell of a request for more, whatever becomes of it"
    with scenarios {
  set_time_limit(5m)
  two_worlds.run(play, worlds => {
    (quispe, mamani, condori) = (household("quispe"), household("mamani"), household("condori"))
    work_for(quispe, host: mamani, march(-5), 12)
    ids = [5, 6, 7, 8].map(day => post_harvest(quispe, march(day)))
    for id in ids { sign_up(mamani, id, 1) }

    // A host is told who else is asking on its own dates.
    for day in [5, 17] { _ = post_harvest(condori, march(day)) }
    _ = worlds.secretly(
      owner: quispe.client,
      outsiders: [copy condori.client, signed_in("admin")],
      () => {
        for id in ids[1..] { ask_for(quispe, id, mamani, 2) }
        quispe.client.post_call(Server.asking.ask(occasion(quispe, ids[0]), mamani.id, 2))
      },
    )

    call_off(quispe, ids[1])
    move_to(quispe, ids[2], march(17))
    move_to(quispe, ids[3], march(18))
    decline(mamani, ids[3])
  })
}

test "no neighbor or secretary can tell that a request for more was made and taken back"
    with scenarios {
  set_time_limit(5m)
  two_worlds.run(play, worlds => {
    (quispe, mamani, condori) = (household("quispe"), household("mamani"), household("condori"))
    work_for(quispe, host: mamani, march(-5), 3)
    id = post_harvest(quispe, march(6))
    sign_up(mamani, id, 1)
    _ = worlds.secretly(
      owner: quispe.client,
      outsiders: [copy condori.client, signed_in("admin")],
      () => {
        ask_for(quispe, id, mamani, 2)
        quispe.client.post_call(Server.asking.take_back(request_to(quispe, id, mamani)))
      },
    )
  })
}

test "neither a neighbor nor the newcomer can tell that a secretary has proposed them"
    with scenarios {
  set_time_limit(5m)
  two_worlds.run(play, worlds => {
    (admin, mamani, condori) = (signed_in("admin"), household("mamani"), household("condori"))
    rosa = joined("rosa")
    application = apply(rosa, "mamani")
    _ = worlds.secretly(
      owner: admin,
      outsiders: [copy condori.client, copy rosa],
      () => admin.post_call(Server.newcomers.let_in(application, mamani.id)),
    )
  })
}

fn confirm_days(host: Family, helper: Family, id: Text, hands: Int) -> scenarios.Reply {
  helper.client.send(Server.entries.report(id, hands))
  host.client.post_call(Server.entries.record(id, helper.id, hands))
}

// `today/overview` gives a newcomer none.
const only_for_villagers = """
  /_calls/* except /_calls/account/* /_calls/reset/* /_calls/session /_calls/sign_out
  /_calls/newcomers/standing /_calls/newcomers/ask /_calls/today/overview
  """

// List what a lower role may use after `except`, so that a route that's added later is refused too.
const only_for_admins = """
  /_calls/people/* except /_calls/people/list /_calls/people/invite /_calls/people/withdraw
  /_calls/people/set_disabled
  """

// This is called for each of two users, on one server. If the test can't make an export work, it
// prints a line to add here, and a release waits for that.
fn set_up_users(name: Str) -> Customer {
  (family, signed_out, admin) = (household(name), joined("old-{name}"), signed_in("admin"))
  expect signed_out.post("/_calls/sign_out", "").status() == 204
  ((clerk, _), (leaver, leaver_id)) =
    (invited("clerk-{name}", :secretary), invited("left-{name}", :secretary))
  newcomer = joined("new-{name}")
  admin.send(Server.newcomers.turn_away(apply(newcomer, "new-{name}")))
  _ = apply(newcomer, "new-{name}")
  answer_questions(family, name, admin)
  work_together(family, household("near-{name}"), admin)
  Customer {
    people: [family.client],
    staff: [copy admin, copy clerk],  // They may see every user's data.
    staff_only: [
      "/_calls/people/*", "/_calls/desk/*", "/_calls/newcomers/waiting", "/_calls/newcomers/let_in",
      "/_calls/newcomers/turn_away", "/_calls/households/take_out", "/_calls/proposals/waiting",
    ],
    refused: [
      (signed_out, "/_calls/account/my_name"),
      (clerk, only_for_admins),
      (newcomer, only_for_villagers),
    ],
    leavers: [(leaver, admin.new_call(Server.people.set_disabled(leaver_id, true)))],
  }
}

// Agrees to one question and refuses another, and leaves a third waiting.
fn answer_questions(family: Family, name: Str, admin: scenarios.TestClient) {
  taking_out = Server.households.take_out(family.id, person_of(family))
  _ = housemate(family, "kin-{name}")
  admin.send(taking_out)
  family.client.send(Server.proposals.refuse(Seen.of(questions_for(family)[0])))
  admin.send(Server.newcomers.let_in(apply(joined("next-{name}"), name), family.id))
}

// Sends the requests that the test can't make up by itself.
fn work_together(family: Family, neighbor: Family, admin: scenarios.TestClient) {
  (coming, today, rained_out) =
    (post_harvest(family, march(5)), post_harvest(family, march(1)), post_harvest(family, march(7)))
  details = HarvestDetails { field: "Pampa", hands: 4 }
  _ = family.client.send(Server.harvests.update(coming, Edit.of(details, details)))
  ask_for(family, coming, neighbor, 1)
  move_to(family, coming, march(6))
  ask_for(family, rained_out, neighbor, 1)
  take_back(family, rained_out, neighbor)
  call_off(family, rained_out)

  record_hands(family, today, neighbor, 1)
  neighbor.client.send(Server.entries.report(today, 3))
  admin.send(Server.desk.correct(Seen.of(entry_at(family, today).figures), 2, "I asked around."))
  reply(family, today, 1)

  theirs = post_harvest(neighbor, march(1))
  sign_up(family, theirs, 1)
  decline(family, theirs)
  family.client.send(Server.entries.report(theirs, 1))

  (worked, owed) = (post_harvest(family, march(-5)), post_harvest(neighbor, march(9)))
  record_hands(family, worked, neighbor, 2)
  neighbor.client.send(Server.entries.report(worked, 2))
  sign_up(family, owed, 1)
  ask_for(neighbor, owed, family, 1)
  family.client.send(Server.crews.decline_more(offer(family, owed)))
}
