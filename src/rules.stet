// What each of the rules in state.stet means. Each compares the State before a change with the one
// after it, and reads only the rows that changed.
import server/saved_state { Tx }
import ./roles { Role }
import ./state { State }

fn is_secretary(tx: Tx) -> Bool { tx.role >= Role.secretary.rank() }

fn acts_for(db: State, tx: Tx, household_id: Str) -> Bool {
  db.household_of(tx.user_id) == household_id
}

// ## People and households

pub fn names_are_own(before: State, after: State, tx: Tx) -> Bool {
  is_secretary(tx) or after.names.all_changes(before.names, (id, _, _) => id == tx.user_id)
}

pub fn secretary_lets_in(before: State, after: State, tx: Tx) -> Bool {
  after.residents.all_changes(before.residents, (_, _, _) => is_secretary(tx))
}

pub fn households_are_own(before: State, after: State, tx: Tx) -> Bool {
  after.households.all_changes(before.households, (id, was, now) => {
    now is not none and if was is none { is_secretary(tx) } else { acts_for(before, tx, id) }
  })
}

// ## Harvests and crews

pub fn harvests_are_hosts(before: State, after: State, tx: Tx) -> Bool {
  after.harvests.all_changes(before.harvests, (_, was, now) => {
    harvest = now else return false
    earlier = was else return acts_for(before, tx, harvest.host_id)
    harvest.host_id == earlier.host_id and acts_for(before, tx, harvest.host_id)
  })
}
