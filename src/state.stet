// What the server saves, and the rules that it follows. Rows are held in memory, and each change is
// synced to a log on disk before the reply is sent.
import unicode
import server/members
import server/saved_state
import server/store
import ../share/values { HouseholdDetails }
import ./roles { Role }
import ./rows {
  Harvest, HarvestIndexes, Household, HouseholdIndexes, Request, Resident, ResidentIndexes,
}
import ./rules

// A form shows the message that follows each `where`.
pub type UserName = Text
  where not it.is_blank() and it.char_count() <= 100, "Enter a name of up to 100 characters."

pub type State {
  // By user id. Show these to others, and not email addresses.
  pub names: store.Table<Text, UserName> = store.Table(),
  pub households: store.Table<Text, Household, store.InMemory, HouseholdIndexes> = store.Table(),

  // Both of these are by user id.
  pub residents: store.Table<Text, Resident, store.InMemory, ResidentIndexes> = store.Table(),
  pub requests: store.Table<Text, Request> = store.Table(),

  pub harvests: store.Table<Text, Harvest, store.InMemory, HarvestIndexes> = store.Table(),
}

pub State is store.Tables

pub fn State.household_of(self, user_id: Str) -> Text? {
  // The rules and the mutations both call this, so only this claim would notice a mistake in it.
  claim result == @residents.row(user_id)?.household_id

  @residents.get(user_id)?.household_id
}

pub fn State.household(self, id: Str) -> HouseholdDetails {
  @households.get(id)?.details else panic("a household is never removed")
}

pub fn State.household_named(self, name: Str) -> Text? {
  @households.find(it => it.name, unicode.name_key(name)).map(((id, _)) => id)
}

pub const database = saved_state.Database<State>.new()

// Users sign in with an email address that they've shown is theirs. Their session is in a cookie.
pub const store_options: saved_state.Options = saved_state.Options {
  members: members.Options {
    token_transport: :cookie,
    names: :confirmed_emails,
    // So that an admin who leaves can be removed by another. Any admin can then demote or disable
    // the rest, so say that in your README.
    top_role: Role.admin.rank(),
  },
}

pub State is saved_state.Stored {
  keeps_members = true
  keeps_jobs = true
  staff_role = Role.secretary.rank()  // The lowest rank for an export that takes `Staff`.

  // This runs after every change, whichever mutation, job or sign-up made it. If a rule is broken,
  // nothing is saved.
  fn rules(before: State, after: State, edit tx: saved_state.Tx) {
    // A new table won't compile until it's listed here, as a reminder to give it a rule.
    State { names: _, households: _, residents: _, requests: _, harvests: _ } = after

    tx.guard_rule(
      "only a secretary can set someone else's name",
      rules.names_are_own(before, after, tx),
    )

    kept_residents = tx.keeps_rule(
      "only a secretary lets someone into a household, or takes them out",
      rules.secretary_lets_in(before, after, tx),
    )
    proved require kept_residents

    kept_households = tx.keeps_rule(
      "a secretary adds a household, only its own people change it, and nobody removes it",
      rules.households_are_own(before, after, tx),
    )
    proved require kept_households

    kept_harvests = tx.keeps_rule(
      "only its host posts or changes a harvest, and nobody removes it",
      rules.harvests_are_hosts(before, after, tx),
    )
    proved require kept_harvests
  }
}
