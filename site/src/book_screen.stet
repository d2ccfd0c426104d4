// The household's balance with each neighbor.
import extra/data_table
import ../../src/book { Balance }
import ./layout { Shell }
import ./words

view BookScreen() at "/book" in Shell {
  live balances = await Server.book.neighbors()
  live columns = [
    data_table.column("name", "Neighbor"),
    data_table.column("they_owe", "They owe you"),
    data_table.column("we_owe", "You owe them"),
    data_table.column("since", "Oldest day owed"),
    data_table.column("repaid", "Days returned"),
  ]
  live table = data_table.table(@balances, row => row.id, @columns)

  <title>"Ayni book"</title>
  <hgroup>
    <h1>"Ayni book"</h1>
    <p>
      "One person's work for one day is one day. Only the days that both households have confirmed are here."
    </p>
  </hgroup>
  <Totals balances={@balances}/>
  <section class="card stack">
    <data_table.Search table={@table} label="Find a neighbor"/>
    <data_table.Table table={@table} label="Neighbors" empty="No other household has joined yet.">
      view cell(row, field) {
        match field {
          "name" => <a class="row-link" href="/book/{row.id}">{row.name}</a>
          "they_owe" => <Days count={row.they_owe} class="credit"/>
          "we_owe" => <Days count={row.we_owe} class="debt"/>
          "since" => "{row.since.map(words.date) else ""}"
          else => "{@table.cell_text(row, field)}"
        }
      }
    </data_table.Table>
    if @table.page_count > 1 { <data_table.Footer table={@table}/> }
  </section>
}

view Days(count: Int, ...strong) {
  if count == 0 { <span class="muted">"–"</span> } else { <strong ...>{words.days(count)}</strong> }
}

pub view Totals(balances: List<Balance>) {
  <dl class="stats">
    <div>
      <dt>"Owed to you"</dt><dd class="credit">{words.days(balances.sum(it => it.they_owe))}</dd>
    </div>
    <div><dt>"You owe"</dt><dd class="debt">{words.days(balances.sum(it => it.we_owe))}</dd></div>
    <div><dt>"Returned"</dt><dd>{words.days(balances.sum(it => it.repaid))}</dd></div>
  </dl>
}
