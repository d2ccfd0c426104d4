// The steps from the entries that a household shares with one neighbor to all the saved ones.
part of book

spec fn shared_with(db: State, viewer: Viewer, id: Text) -> [Entry] {
  access.saved_entries(db)
    .filter(it => access.is_party(viewer, it))
    .filter(it => neighbor_in(viewer, it) == id)
}

spec fn is_tally_of(tally: Tally, neighbor_id: Text, shared: [Entry]) -> Bool {
  tally.is_settled() and every day: Date {
    tally.our_days().count_of(day)
        == shared.filter(it => it.host_id == neighbor_id).sum(it => agreed_on(it, day))
      and tally.their_days().count_of(day)
        == shared.filter(it => it.helper_id == neighbor_id).sum(it => agreed_on(it, day))
  }
}

proof fn shared_entries_are_enough(tally: Tally, db: State, viewer: Viewer, id: Text) {
  require is_tally_of(tally, id, shared_with(db, viewer, id))
  claim if viewer.household_id is some(own_id) and id != own_id {
    is_true_tally(tally, db, own_id, id)
  }

  own_id = viewer.household_id else return
  if id == own_id { return }
  all = access.saved_entries(db)
  prove every day: Date {
    tally.our_days().count_of(day) == days_worked(all, own_id, id, day)
      and tally.their_days().count_of(day) == days_worked(all, id, own_id, day)
  } by {
    others_add_nothing(all, viewer, own_id, id, day)
  }
}

proof fn others_add_nothing(all: [Entry], viewer: Viewer, own_id: Text, id: Text, day: Date) {
  require viewer.household_id == own_id, id != own_id

  spec shared =
    all.filter(it => access.is_party(viewer, it)).filter(it => neighbor_in(viewer, it) == id)
  claim shared.filter(it => it.host_id == id).sum(it => agreed_on(it, day))
    == days_worked(all, own_id, id, day)
  claim shared.filter(it => it.helper_id == id).sum(it => agreed_on(it, day))
    == days_worked(all, id, own_id, day)

  if all.size > 0 {
    others_add_nothing(all[..all.size - 1], viewer, own_id, id, day)
  }
}
