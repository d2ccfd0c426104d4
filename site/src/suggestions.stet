// Whom the host should ask.
import calls { Seen }
import ../../src/also_asked { OtherHost }
import ../../src/asking { Plan, Skipped }
import ../../src/harvests { ListedHarvest, Occasion }
import ../../src/spare_hands { Spare }
import ../../src/suggesting { Suggestion }
import ./also_asked_lines { AlsoAskedLines }
import ./words

pub view Suggestions(harvest: ListedHarvest, plan: Plan, other_hosts: List<OtherHost>) {
  live decision = calls.deciding_on(Occasion { harvest_id: harvest.id, date: harvest.date })
  live chosen = plan.suggestions.filter(it => it.hands > 0)
  live reserve = plan.suggestions.filter(it => it.hands == 0)

  <section class="card stack" id="suggestions">
    <hgroup>
      <h2>"Whom to ask"</h2>
      <p>
        if plan.unasked == 0 {
          "You've asked for enough hands. If an answer is slow, you can ask someone else too."
        } else {
          "The oldest unreturned days come first, unless they're already spoken for."
        }
      </p>
    </hgroup>
    if not @chosen.is_empty() {
      <ul class="list chosen">
        for neighbor in @chosen {
          <SuggestionRow
            neighbor={neighbor}
            other_hosts={other_hosts}
            on.ask={await ask(copy @decision.seen, [neighbor])}
          />
        }
      </ul>
      if @chosen.size > 1 {
        <div>
          <button class="primary" on.click={await ask(copy @decision.seen, @chosen)}>
            "Ask them all"
          </button>
        </div>
      }
    }
    if not plan.spare.is_empty() { <SpareList spare={plan.spare}/> }
    if plan.shortfall > 0 {
      <p class="alert warning">
        "The village is {words.hands(plan.shortfall)} short that day. Another date may suit better."
      </p>
    }
    if not @reserve.is_empty() {
      <details>
        <summary>"Also free that day ({@reserve.size})"</summary>
        <ul class="list">
          for neighbor in @reserve {
            <SuggestionRow
              neighbor={neighbor}
              other_hosts={other_hosts}
              on.ask={await ask(copy @decision.seen, [neighbor])}
            />
          }
        </ul>
      </details>
    }
    if not plan.skipped.is_empty() { <SkippedList skipped={plan.skipped}/> }
  </section>
}

// This takes copies, since the plan is worked out again after each request.
fn ask(take occasion: Seen<Occasion>, take neighbors: List<Suggestion>) {
  for neighbor in neighbors {
    await Server.asking.ask(occasion, neighbor.id, hands_to_ask(neighbor))
  }
}

// Someone in reserve has no share of the plan, and is asked for one.
fn hands_to_ask(neighbor: Suggestion) -> Int { max(1, neighbor.hands) }

view SuggestionRow(neighbor: Suggestion, other_hosts: List<OtherHost>, on.ask) {
  live request =
    "Ask for {hands_to_ask(neighbor)}{if neighbor.promised > 0 { " more" } else { "" }}"
  live promise = if neighbor.promised > 0 { "Promised {neighbor.promised}" } else { "" }

  <li>
    <div>
      <strong>{neighbor.name}</strong>
      <small class.credit={neighbor.owes > 0}>{debt_text(neighbor)}</small>
      if neighbor.spoken_for > 0 {
        <small>"{words.days(neighbor.spoken_for)} already spoken for"</small>
      }
      <small>
        {words.dotted([@promise, "{words.hands(neighbor.free_hands)} free", neighbor.phone])}
      </small>
      <AlsoAskedLines household_id={neighbor.id} other_hosts={other_hosts}/>
    </div>
    <button aria-label="{@request} from {neighbor.name}" on.click={await on.ask()}>
      {@request}
    </button>
  </li>
}

fn debt_text(neighbor: Suggestion) -> Text {
  if neighbor.since is some(date) {
    return "Owes you {words.days(neighbor.owes)}, since {words.date(date)}"
  }

  if neighbor.is_owed > 0 {
    "You already owe them {words.days(neighbor.is_owed)}"
  } else {
    "You're even"
  }
}

view SpareList(spare: List<Spare>) {
  <div class="spare">
    <hgroup>
      <h3>"Hands to spare"</h3>
      <p>"You can't ask for these here, but each household can offer them itself."</p>
    </hgroup>
    <ul class="list">
      for neighbor in spare {
        <li>
          <div>
            <strong>{neighbor.name}</strong>
            <small>
              {words.dotted([
                neighbor.hands.with_noun("spare hand", "spare hands"),
                neighbor.phone,
              ])}
            </small>
          </div>
        </li>
      }
    </ul>
  </div>
}

view SkippedList(skipped: List<Skipped>) {
  <div class="skipped">
    <h3>"Busy that day"</h3>
    for neighbor in skipped {
      <p class="muted">
        "{neighbor.name} {neighbor.reason}"
        if neighbor.owes > 0 { ", and still owes you {words.days(neighbor.owes)}" }
        "."
      </p>
    }
  </div>
}
