// Letting someone into a household that's already here, and taking someone out. Either takes a
// secretary and then a second person, unless the secretary is in that household.
import calls { Seen }
import server/backend { Staff, Tx, User }
import ../share/values { Step }
import ./access
import ./account
import ./rows { Proposal, Resident }
import ./state { State }

// What the second person decides on.
pub data Question {
  key person_id: Text,
  name: Text,
  email: Text,
  step: Step,
  household_id: Text,
  household: Text,
  proposer: Text,
  may_agree: Bool,
}

fn question(db: State, user: User, person_id: Text, proposal: Proposal) -> Question {
  Question {
    person_id,
    name: account.name_of(db, person_id),
    email: proposal.email,
    step: proposal.step,
    household_id: proposal.household_id,
    household: db.household(proposal.household_id).name,
    proposer: account.name_of(db, proposal.proposer_id),
    may_agree: access.may_agree(user, proposal),
  }
}

pub fn questions(db: State, user: User) -> List<Question> {
  access.proposals(db, user).map(((person_id, proposal)) => question(db, user, person_id, proposal))
}

export query waiting(staff: Staff, db: State) -> List<Question> {
  questions(db, User.of_staff(staff))
}

// A secretary's word, which is enough only in their own household.
pub fn propose(edit db: State, tx: Tx, person_id: Text, step: Step, household_id: Text) {
  if access.needs_no_second(db, tx.user_id, household_id) {
    return carry_out(edit db, person_id, step, household_id)
  }

  if db.proposals.has(person_id) {
    fail calls.invalid("A question about them is already waiting for an answer.")
  }

  email = tx.members.get(person_id)?.name else panic("a newcomer or a resident has an account")
  db.proposals.put(person_id, Proposal { step, household_id, proposer_id: tx.user_id, email })
}

export mutation agree(user: User, edit db: State, seen: Seen<Question>) {
  proposal = as_seen(db, user, seen)
  if not access.may_agree(user, proposal) {
    fail calls.forbidden("You proposed that, so someone else has to agree.")
  }

  carry_out(edit db, seen.value.person_id, proposal.step, proposal.household_id)
}

// A newcomer goes on waiting, and a secretary may propose them again.
export mutation refuse(user: User, edit db: State, seen: Seen<Question>) {
  _ = as_seen(db, user, seen)
  db.proposals.remove(seen.value.person_id)
}

fn as_seen(db: State, user: User, seen: Seen<Question>) -> Proposal {
  proposal = access.proposal(db, user, seen.value.person_id)
  seen.check_unchanged(question(db, user, seen.value.person_id, proposal))
  proposal
}

pub fn carry_out(edit db: State, person_id: Text, step: Step, household_id: Text) {
  db.proposals.remove(person_id)
  match step {
    :let_in => {
      db.applications.remove(person_id)
      db.residents.insert(person_id, Resident { household_id })
    }
    :take_out => {
      if db.household_of(person_id) != household_id {
        panic("a proposal ends when its person's household changes")
      }

      db.residents.remove(person_id)
    }
  }
}
