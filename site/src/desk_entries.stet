// The entries that haven't counted, as the secretary sees them.
import calls
import widgets/tabs
import ../../share/values { EntryStatus }
import ../../src/desk { OpenEntry }
import ./answer_pause
import ./entry_card { EntryCard }
import ./layout { Field }

table Pile  | status: EntryStatus | label: Str   | when_empty: Str {
  disputed  | :disputed           | "Disputed"   | "Nobody disagrees about a day."
  corrected | :corrected          | "Corrected"  | "No correction is waiting to be confirmed."
  waiting   | :waiting            | "Unanswered" | "Every entry has been answered."
}

pub view OpenEntries(open: List<OpenEntry>) {
  var pile = Pile.disputed
  live shown = open.filter(it => it.entry.status == @pile.status)

  <tabs.Tabs
    id="piles"
    aria-label="Entries"
    items={Pile.all}
    selected={@pile}
    on.select={@pile = value}
  >
    view label(tab) {
      "{tab.label} ({open.count(it => it.entry.status == tab.status)})"
    }
  </tabs.Tabs>
  <tabs.Panel id="piles" class="cards roomy">
    if @shown.is_empty() { <p class="muted">{@pile.when_empty}</p> }
    for item in @shown key (item.entry.figures.harvest_id, item.entry.figures.helper_id) {
      <EntryCard entry={item.entry}>
        if item.may_correct {
          <CorrectionForm item={item}/>
        } else if item.entry.status is :disputed {
          <p class="muted">"You have a part in this, so another secretary has to correct it."</p>
        }
      </EntryCard>
    }
  </tabs.Panel>
}

view CorrectionForm(item: OpenEntry) {
  live decision = calls.deciding_on(item.entry.figures)

  <form
    class="inline"
    on.submit={
      _pause = answer_pause.begin(item.entry.figures)
      await Server.desk.correct(@decision.seen, form)
      form.reset()
    }
  >
    <Field label="Hands" name="hands" type="number" min="0" required/>
    <div class="grow"><label>"Reason" <input name="note" required/></label></div>
    <button class="primary">"Correct"</button>
  </form>
}
