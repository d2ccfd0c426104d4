// The first screen, which has whatever needs the household's attention.
import ../../src/entries { ShownEntry }
import ../../src/harvests { ListedHarvest }
import ../../src/newcomers
import ../../src/today { Overview }
import ./book_screen { Totals }
import ./entry_card { EntryCard }
import ./harvest_parts { HarvestCard }
import ./layout { Shell }
import ./newcomer { Newcomer }
import ./questions { Questions }
import ./words

view HomeScreen() at "/" in Shell {
  live standing = await Server.newcomers.standing()
  live overview = await Server.today.overview()

  if @overview is some(overview) {
    <Today name={@standing.name} overview={overview}/>
  } else {
    <Newcomer standing={@standing}/>
  }
}

view Today(name: Str, overview: Overview) {
  live to_do = overview.questions.size
    + overview.to_confirm.size
    + overview.to_record.size
    + overview.asked.size

  <header>
    <hgroup>
      // This is "good day" in Quechua.
      <h1>"Allin p'unchay, {name}"</h1>
      <p>{words.long_date(overview.date)}</p>
    </hgroup>
    <a class="button primary" href="/harvests/new">"Post a harvest"</a>
  </header>
  <Totals balances={overview.balances}/>
  <div class="columns halves">
    <div class="stack">
      <Questions heading="Who is in your household" shown={overview.questions}/>
      <Entries id="to-confirm" heading="Is this right?" shown={overview.to_confirm}/>
      <Harvests id="to-record" heading="Record who came" shown={overview.to_record}/>
      <Harvests id="asked" heading="Neighbors are asking for you" shown={overview.asked}/>
      if @to_do == 0 { <p class="card empty">"Nothing needs your answer."</p> }
      <Entries id="with-others" heading="Waiting for others" shown={overview.with_others}/>
    </div>
    <div class="stack">
      <Harvests id="coming" heading="Your coming days" shown={overview.coming}/>
      if overview.coming.is_empty() {
        <div class="card empty">
          <p>"You have no work parties planned."</p>
          <a href="/harvests">"See who needs hands"</a>
        </div>
      }
      <Harvests id="chances" heading="Chances to return a day" shown={overview.chances}/>
    </div>
  </div>
}

view Entries(heading: Str, shown: List<ShownEntry>, ...section) {
  if not shown.is_empty() {
    <section ...>
      <h2>{heading}</h2>
      <div class="cards roomy">
        for entry in shown key (entry.figures.harvest_id, entry.figures.helper_id) {
          <EntryCard entry={entry}/>
        }
      </div>
    </section>
  }
}

view Harvests(heading: Str, shown: List<ListedHarvest>, ...section) {
  if not shown.is_empty() {
    <section ...>
      <h2>{heading}</h2>
      <div class="cards">
        for harvest in shown { <HarvestCard harvest={harvest}/> }
      </div>
    </section>
  }
}
