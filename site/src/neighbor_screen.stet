// The page of the ayni book that's about one neighbor.
import locale
import time { Date }
import ../../src/ayni { Tally }
import ../../src/book
import ./entry_card { EntryCard }
import ./layout { Shell }
import ./words

view NeighborScreen(id: Text) at "/book/{id}" in Shell {
  live page = await Server.book.with_neighbor(id)
  live neighbor = @page.neighbor

  <title>"You and {@neighbor.name}"</title>
  <hgroup>
    <h1>"You and {@neighbor.name}"</h1>
    <p>{words.dotted([@neighbor.hamlet, words.hands(@neighbor.hands), @neighbor.phone])}</p>
  </hgroup>
  <section class="card stack">
    <h2>{verdict(@neighbor.name, @page.tally)}</h2>
    if @page.tally != (Tally {}) { <Khipu tally={@page.tally}/> }
  </section>
  <section>
    <h2>"Days worked together"</h2>
    if @page.entries.is_empty() { <p class="muted">"None have been recorded yet."</p> }
    <div class="cards roomy">
      for entry in @page.entries key entry.figures.harvest_id { <EntryCard entry={entry}/> }
    </div>
  </section>
}

fn verdict(name: Str, tally: Tally) -> Text {
  if not tally.they_owe.is_empty() { return "{name} owes you {words.days(tally.they_owe.size)}" }
  if not tally.we_owe.is_empty() { return "You owe {name} {words.days(tally.we_owe.size)}" }
  "You're even"
}

// As on a khipu, each cord holds one exchange, with a knot for each household's day.
view Khipu(tally: Tally) {
  <ol class="khipu">
    for i, pair in tally.repaid key i { <Cord ours={pair.ours} theirs={pair.theirs}/> }
    for i, date in tally.they_owe key i { <Cord ours={date} theirs={none}/> }
    for i, date in tally.we_owe key i { <Cord ours={none} theirs={date}/> }
  </ol>
  <p class="muted">
    "Each cord ties "
    <b class="credit">"a day that you worked"</b>
    " to "
    <b class="debt">"a day that they worked"</b>
    ". The next day returned fills the first empty knot."
  </p>
}

view Cord(ours: Date?, theirs: Date?) {
  <li>
    <Knot date={ours} who="You" class="ours"/>
    <Knot date={theirs} who="They" class="theirs"/>
  </li>
}

view Knot(date: Date?, who: Str, ...div) {
  <div class="knot" class.owed={date is none} ...>
    if date is some(day) {
      <span class="sr-only">"{who} worked"</span>
      <b>{locale.date(day, :month_and_day)}</b>
      <span>"{day.year}"</span>
    } else {
      <span>{who}</span>
      <span>"owe"</span>
    }
  </div>
}
