// The user's own household.
import editing { Draft }
import locale
import widgets/toasts
import ../../src/absences { DaysAway }
import ../../src/households
import ./layout { Field, Shell }
import ./household_fields { HouseholdFields }
import ./words

view HouseholdScreen() at "/household" in Shell {
  live ours = await Server.households.ours()
  live days_away = await Server.absences.ours()
  var draft = Draft.of(@ours.details)

  <title>"Our household"</title>
  <hgroup>
    <h1>"The {@ours.details.name} household"</h1>
    <p>"{locale.list(@ours.members.map(member => member.name))} can sign in for it."</p>
  </hgroup>
  <div class="columns">
    <form
      class="card"
      edits={edit @draft}
      key={@ours.id}
      on.submit={
        await Server.households.update(form)
        toasts.show("Your household is saved.", kind: :success)
      }
    >
      <hgroup>
        <h2>"Details"</h2>
        <p>"You can't promise more hands on one date than you list here."</p>
      </hgroup>
      <HouseholdFields household={edit @draft}/>
      <footer><button class="primary">"Save"</button></footer>
    </form>
    <Absences days_away={@days_away}/>
  </div>
}

view Absences(days_away: List<DaysAway>) {
  <section class="card stack" id="away">
    <hgroup>
      <h2>"Days away"</h2>
      <p>"At the market, or out with the llamas? Hosts won't be able to ask you for these days."</p>
    </hgroup>
    if not days_away.is_empty() {
      <ul class="list">
        for away in days_away {
          dates = words.date_range(away.first, away.last)
          <li>
            <div>{dates}</div>
            <button
              class="ghost"
              aria-label="Remove {dates}"
              on.click={await Server.absences.remove(away.id)}
            >
              "Remove"
            </button>
          </li>
        }
      </ul>
    }
    <form
      class="inline"
      on.submit={
        await Server.absences.add(form)
        form.reset()
      }
    >
      <Field label="First day" name="first" type="date" required/>
      <Field label="Last day" name="last" type="date"/>
      <button>"Add"</button>
    </form>
  </section>
}
