// The secretary's desk. For anyone else its queries are refused, and they get the error page.
import ../../src/desk
import ../../src/households
import ../../src/newcomers
import ../../src/proposals
import ./desk_entries { OpenEntries }
import ./desk_households { HouseholdTable, NewcomerRow }
import ./layout { Shell }
import ./questions { Questions }

view DeskScreen() at "/desk" in Shell {
  live open = await Server.desk.open_entries()
  live waiting = await Server.newcomers.waiting()
  live village = await Server.households.list()
  live questions = await Server.proposals.waiting()
  live proposed_ids = @questions.map(it => it.person_id)

  <title>"Secretary's desk"</title>
  <header>
    <h1>"Secretary's desk"</h1>
    <a class="button" href="/people">"Accounts and roles"</a>
  </header>
  <section>
    <hgroup>
      <h2>"Days that don't count yet"</h2>
      <p>"Your correction goes back to both households, and counts once they've confirmed it."</p>
    </hgroup>
    <OpenEntries open={@open}/>
  </section>
  <Questions heading="Waiting for a second person" shown={@questions}/>
  <section id="newcomers">
    <h2>"Waiting to be let in"</h2>
    if @waiting.is_empty() { <p class="muted">"Nobody is waiting."</p> }
    <ul class="list">
      for newcomer in @waiting key newcomer.applicant.person_id {
        <NewcomerRow
          newcomer={newcomer}
          village={@village}
          is_proposed={@proposed_ids.has(newcomer.applicant.person_id)}
        />
      }
    </ul>
  </section>
  <section>
    <h2>"Households"</h2>
    <HouseholdTable village={@village} proposed_ids={@proposed_ids}/>
  </section>
}
