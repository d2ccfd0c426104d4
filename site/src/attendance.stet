// Who came to a harvest, from its day on.
import text_search
import widgets/combobox
import ../../share/names
import ../../src/crews { Crew, CrewMember }
import ../../src/entries { ShownEntry }
import ../../src/households
import ./entry_card { EntryCard }
import ./layout { Field }

pub view Attendance(crew: Crew, recorded: List<ShownEntry>) {
  if crew.harvest.is_ours {
    <RollCall crew={crew} recorded_ids={recorded.map(entry => entry.figures.helper_id)}/>
  } else if crew.our_day is not none and recorded.all(entry => entry.our_side is none) {
    <ReportForm crew={crew}/>
  }
  for entry in recorded key entry.figures.helper_id { <EntryCard entry={entry}/> }
}

view RollCall(crew: Crew, recorded_ids: List<Text>) {
  live expected = crew.members.filter(
    it => it.place.value.promised() > 0 and not recorded_ids.has(it.household_id)
  )

  <section class="card stack" id="roll-call">
    <hgroup>
      <h2>"Who came?"</h2>
      <p>"A day counts once that household confirms your number. Put 0 if nobody came."</p>
    </hgroup>
    if not @expected.is_empty() {
      <ul class="list">
        for member in @expected {
          <ExpectedRow harvest_id={crew.harvest.id} member={member}/>
        }
      </ul>
    }
    <OtherHelperForm harvest_id={crew.harvest.id} left_out={recorded_ids + [crew.harvest.host_id]}/>
  </section>
}

view ExpectedRow(harvest_id: Text, member: CrewMember) {
  live promised = member.place.value.promised()

  <li>
    <div><strong>{member.name}</strong><small>"Promised {@promised}"</small></div>
    // allow(unchecked-edit): This only adds a number, and the server refuses to replace one.
    <form
      class="inline"
      on.submit={await Server.entries.record(harvest_id, member.household_id, form)}
    >
      <div>
        <input
          aria-label="Hands from {member.name}"
          name="hands"
          type="number"
          min="0"
          value="{@promised}"
          required
        />
      </div>
      <button class="primary" aria-label="Record {member.name}">"Record"</button>
    </form>
  </li>
}

view OtherHelperForm(harvest_id: Text, left_out: List<Text>) {
  var search = ""
  live village = Server.households.list()
  live options = @village.map(
    all => all
      .filter(it => not left_out.has(it.id) and is_match(it.details.name, @search))
      .map(it => combobox.Option { value: it.id, label: it.details.name })
  )

  // allow(unchecked-edit): This only adds a number, and the server refuses to replace one.
  <form
    class="inline"
    on.submit={
      await Server.entries.record(harvest_id, form)
      form.reset()
      @search = ""
    }
  >
    <div class="grow">
      <label>
        "Another household"
        <combobox.SearchableSelect
          name="helper_id"
          options={@options}
          on.search={@search = value}
          required
        />
      </label>
    </div>
    <Field label="How many" name="hands" type="number" min="1" value="1" required/>
    <button>"Add"</button>
  </form>
}

fn is_match(name: Str, typed: Str) -> Bool {
  text_search.contains(names.tidy(name), names.tidy(typed))
}

view ReportForm(crew: Crew) {
  <section class="card stack">
    <hgroup>
      <h2>"Did you work here?"</h2>
      <p>
        "{crew.harvest.host} hasn't recorded you. If you came, say so, and they can confirm it."
      </p>
    </hgroup>
    // allow(unchecked-edit): This only adds a number, and the server refuses to replace one.
    <form class="inline" on.submit={await Server.entries.report(crew.harvest.id, form)}>
      <Field
        label="How many"
        name="hands"
        type="number"
        min="1"
        value="{crew.harvest.our_place?.hands else 1}"
        required
      />
      <button>"We came"</button>
    </form>
  </section>
}
