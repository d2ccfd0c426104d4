// What the server saves, and the rules that it follows. Rows are held in memory, and each change is
// synced to a log on disk before the reply is sent.
import unicode
import server/members
import server/saved_state
import server/store
import ../share/values { HouseholdDetails }
import ./roles { Role }
import ./rows { Household, HouseholdIndexes, Request, Resident, ResidentIndexes }

// A form shows the message that follows each `where`.
pub type UserName = Text
  where not it.is_blank() and it.char_count() <= 100, "Enter a name of up to 100 characters."

pub type State {
  // By user id. Show these to others, and not email addresses.
  pub names: store.Table<Text, UserName> = store.Table(),
  pub households: store.Table<Text, Household, store.InMemory, HouseholdIndexes> = store.Table(),

  // Both of these are by user id.
  pub residents: store.Table<Text, Resident, store.InMemory, ResidentIndexes> = store.Table(),
  pub requests: store.Table<Text, Request> = store.Table(),
}

pub State is store.Tables

pub fn State.household_of(self, user_id: Str) -> Text? {
  // The rules and the mutations both call this, so only this claim would notice a mistake in it.
  claim result == @residents.row(user_id)?.household_id

  @residents.get(user_id)?.household_id
}

pub fn State.household(self, id: Str) -> HouseholdDetails {
  @households.get(id)?.details else panic("a household is never removed")
}

pub fn State.household_named(self, name: Str) -> Text? {
  @households.find(it => it.name, unicode.name_key(name)).map(((id, _)) => id)
}

pub const database = saved_state.Database<State>.new()

// Users sign in with an email address that they've shown is theirs. Their session is in a cookie.
pub const store_options: saved_state.Options = saved_state.Options {
  members: members.Options {
    token_transport: :cookie,
    names: :confirmed_emails,
    // So that an admin who leaves can be removed by another. Any admin can then demote or disable
    // the rest, so say that in your README.
    top_role: Role.admin.rank(),
  },
}

pub State is saved_state.Stored {
  keeps_members = true
  keeps_jobs = true
  staff_role = Role.secretary.rank()  // The lowest rank for an export that takes `Staff`.

  // This runs after every change, whichever mutation, job or sign-up made it. If a rule is broken,
  // nothing is saved.
  fn rules(before: State, after: State, edit tx: saved_state.Tx) {
    State { names, households, residents, requests: _ } = after
    (own_id, is_secretary) = (before.household_of(tx.user_id), tx.role >= Role.secretary.rank())

    only_own_name = names.all_changes(before.names, (member_id, _, _) => member_id == tx.user_id)
    tx.guard_rule("only a secretary can set someone else's name", only_own_name or is_secretary)

    kept_residents = tx.keeps_rule(
      "only a secretary lets someone into a household, or takes them out",
      residents.all_changes(before.residents, (_, _, _) => is_secretary),
    )
    proved require kept_residents

    kept_households = tx.keeps_rule(
      "a secretary adds a household, only its own people change it, and nobody removes it",
      households.all_changes(before.households, (id, was, now) => {
        now is not none and if was is none { is_secretary } else { own_id == id }
      }),
    )
    proved require kept_households
  }
}
