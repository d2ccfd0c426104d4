// The secretary's work on entries that haven't counted.
import calls { Seen }
import server/backend { Staff, User }
import ../share/values { HandsOrNone, Note }
import ./access
import ./entries
import ./entries { Figures, ShownEntry }
import ./entry { Word }
import ./roles
import ./state { State }

pub data OpenEntry { entry: ShownEntry, may_correct: Bool }

// The oldest comes first.
export query open_entries(staff: Staff, db: State) -> List<OpenEntry> {
  user = User.of_staff(staff)
  viewer = access.viewer(db, user)
  access.open_entries(db, viewer).map(entry => OpenEntry {
    entry: entries.shown(db, viewer, entry),
    may_correct: access.correction_refusal(viewer, user, entry) is none,
  })
}

export mutation correct(
  user: User,
  edit db: State,
  seen: Seen<Figures>,
  hands: HandsOrNone,
  note: Note,
) {
  roles.check_at_least(user.role, :secretary)
  viewer = access.viewer(db, user)
  var entry = access.entry(db, viewer, seen.value.harvest_id, seen.value.helper_id)
    else fail calls.invalid("That entry isn't in dispute.")
  if access.correction_refusal(viewer, user, entry) is some(reason) { fail calls.forbidden(reason) }
  seen.check_unchanged(entries.figures(entry))
  if note.is_blank() {
    fail calls.invalid("Tell both households why.", field: "note")
  }

  entry.correct(Word { hands, person_id: user.id, note })
  entries.save(edit db, entry)
}
