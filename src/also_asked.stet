// Who else is asking a host's neighbors for the same date. This is only for the host's information,
// so neither the plan nor a request reads it.
import time { Date }
import server/backend { Now, User }
import ./access
import ./harvests
import ./hosts_day
import ./state { State }

// `asked` has the hands that this host is waiting for at all of its fields, by household.
pub data OtherHost { key id: Text, name: Text, asked: Map<Text, Int> }

// The other hosts that are waiting for an answer on this harvest's date, in the order of their
// names. Only its host is told of them, and only while the crew can change.
export query other_hosts(user: User, db: State, now: Now, id: Text) -> List<OtherHost> {
  viewer = access.viewer(db, user)
  harvest = access.harvest(db, viewer, id)
  if not access.is_host(viewer, harvest) or harvests.stage(harvest, now) is :past | :called_off {
    return []
  }

  others = db.households.all_by(it => it.name).keys().filter(it => it != harvest.host_id)
  others.map(it => other_host(db, it, harvest.date)).filter(it => it.asked.size > 0)
}

// This goes only by the numbers that the whole village sees. A request for more would give a debt
// away, and leaving out a household whose day has counted would give an entry away.
fn other_host(db: State, id: Text, date: Date) -> OtherHost {
  var asked = Map<Text, Int>()
  for (key, place) in hosts_day.places_on(db, id, date) {
    if place.answer is :asked { asked.get_or_insert(key.1, 0) += place.hands }
  }

  OtherHost { id, name: db.household(id).name, asked }
}
