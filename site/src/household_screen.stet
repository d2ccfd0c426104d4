// The user's own household.
import editing { Draft }
import locale
import widgets/toasts
import ../../src/households
import ./layout { Shell }
import ./parts { HouseholdFields }

view HouseholdScreen() at "/household" in Shell {
  live ours = await Server.households.ours()
  var draft = Draft.of(@ours.details)

  <title>"Our household"</title>
  <hgroup>
    <h1>"The {@ours.details.name} household"</h1>
    <p>"{locale.list(@ours.members.map(member => member.name))} can sign in for it."</p>
  </hgroup>
  <div class="columns">
    <form
      class="card"
      edits={edit @draft}
      key={@ours.id}
      on.submit={
        await Server.households.update(form)
        toasts.show("Your household is saved.", kind: :success)
      }
    >
      <hgroup>
        <h2>"Details"</h2>
        <p>"You can't promise more hands on one date than you list here."</p>
      </hgroup>
      <HouseholdFields household={edit @draft}/>
      <footer><button class="primary">"Save"</button></footer>
    </form>
  </div>
}
