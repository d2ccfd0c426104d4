// An entry, with what each side has said and the buttons to answer it.
import calls
import ../../share/values { EntryStatus }
import ../../src/entries { Remark, ShownEntry }
import ./answer_pause
import ./layout { Field }
import ./words

pub view EntryCard(entry: ShownEntry, children: view()) {
  <article class="card stack entry">
    <div class="row">
      <h3>"{entry.helper} helped {entry.host}"</h3>
      <span class="badge {tone(entry.status)}">{status_text(entry)}</span>
    </div>
    <a class="muted" href="/harvests/{entry.figures.harvest_id}">
      "{entry.title} · {words.date(entry.date)}"
    </a>
    <ul>
      for i, remark in entry.remarks key i { <RemarkLine remark={remark}/> }
    </ul>
    if entry.our_side is not none and entry.status != :counted { <Answering entry={entry}/> }
    children()
  </article>
}

table tone(status: EntryStatus) -> Literal {
  :counted               => "success"
  :disputed              => "danger"
  :waiting or :corrected => "warning"
}

fn status_text(entry: ShownEntry) -> Text {
  match entry.status {
    :counted => "Confirmed by both"
    :disputed => "Disputed"
    :corrected => "Corrected, to be confirmed"
    :waiting if entry.put_to_us is not none => "Your turn"
    :waiting => "Waiting for {if entry.figures.host is none { entry.host } else { entry.helper }}"
  }
}

view RemarkLine(remark: Remark) {
  <li>
    "{remark.role} says "
    <strong>{words.attendance(remark.hands)}</strong> <small>" ({remark.speaker})"</small>
    if not remark.note.is_blank() { <q>{remark.note}</q> }
  </li>
}

view Answering(entry: ShownEntry) {
  live decision = calls.deciding_on(entry.figures)
  var is_differing = false

  if @is_differing {
    <form
      class="inline"
      on.submit={
        _pause = answer_pause.begin(entry.figures)
        await Server.entries.answer(@decision.seen, form)
        @is_differing = false
      }
    >
      <Field label="Hands" name="hands" type="number" min="0" required autofocus/>
      <div class="grow"><label>"What happened?" <input name="note"/></label></div>
      <button class="primary">"Send"</button>
      <button type="button" class="ghost" on.click={@is_differing = false}>"Cancel"</button>
    </form>
  } else {
    if entry.status is :disputed {
      <small class="muted">
        "This is on the secretary's desk. You can also settle it yourselves."
      </small>
    }
    <div class="row">
      if entry.put_to_us is some(hands) {
        <button
          class.primary={entry.status != :disputed}
          disabled={answer_pause.holds_up(entry.figures)}
          on.click={
            _pause = answer_pause.begin(entry.figures)
            await Server.entries.answer(@decision.seen, hands)
          }
        >
          "Yes, {words.attendance(hands)}"
        </button>
      }
      <button on.click={@is_differing = true}>"Give another number"</button>
    </div>
  }
}
