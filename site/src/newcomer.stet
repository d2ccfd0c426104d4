// What someone sees until they're in a household.
import editing { Draft }
import ../../share/values { HouseholdDetails }
import ../../src/newcomers { Standing }
import ./household_fields { HouseholdFields }

pub view Newcomer(standing: Standing) {
  var draft = Draft<HouseholdDetails>.blank()

  <h1>"Welcome, {standing.name}"</h1>
  if standing.request is some(applied_as) {
    <p class="alert success lone-form" role="status">
      "You've asked to come in as the {applied_as.name} household. This page will open up as soon as you're let in."
    </p>
  }
  if standing.is_secretary {
    <p>
      "You keep the village's books at "
      <a href="/desk">"the secretary's desk"</a>
      ". To harvest too, add your household."
    </p>
  }
  <form
    class="card lone-form"
    edits={edit @draft}
    key={1}
    on.submit={
      await Server.newcomers.ask(form)
      form.reset()
    }
  >
    <hgroup>
      <h2>
        if standing.request is none {
          "Which household are you from?"
        } else {
          "Made a mistake? Ask again"
        }
      </h2>
      <p>
        "If your family is here already, give the same name, and the secretary will add you to it. Your neighbors will see these details."
      </p>
    </hgroup>
    <HouseholdFields household={edit @draft}/>
    <footer><button class="primary">"Ask to be let in"</button></footer>
  </form>
}
