// One harvest and its crew.
import avatar { Avatar }
import calls
import locale
import widgets/dialog
import ../../src/also_asked
import ../../src/also_asked { OtherHost }
import ../../src/asking
import ../../src/asking { WaitingRequest }
import ../../src/crews { Crew, CrewMember }
import ../../src/entries
import ../../src/harvests { ListedHarvest, Occasion }
import ./also_asked_lines { AlsoAskedLines }
import ./attendance { Attendance }
import ./harvest_parts { CrewMeter, MovedFrom }
import ./layout { Shell }
import ./reschedule { RescheduleButtons }
import ./sign_up { SignUp }
import ./suggestions { Suggestions }
import ./words

view HarvestScreen(id: Text) at "/harvests/{id}" in Shell {
  live crew = await Server.crews.of_harvest(id)
  live recorded = await Server.entries.of_harvest(id)
  live plan = await Server.asking.plan(id)
  live other_hosts = await Server.also_asked.other_hosts(id)
  live harvest = @crew.harvest
  live can_change = @harvest.stage.crew_can_change()

  <title>{@harvest.details.title()}</title>
  <header>
    <Heading harvest={@harvest}/>
    if @harvest.is_ours and @can_change { <a class="button" href="/harvests/{id}/edit">"Edit"</a> }
    if @harvest.is_ours and @can_change and not @recorded.any(entry => entry.records_work) {
      <RescheduleButtons harvest={@harvest}/>
    }
  </header>
  if @harvest.stage is :called_off {
    <p class="alert danger">"This harvest has been called off."</p>
  }
  if not @harvest.details.note.is_blank() { <blockquote>{@harvest.details.note}</blockquote> }
  <div class="columns">
    if @harvest.stage != :called_off {
      <div class="stack wide">
        if @harvest.stage != :coming { <Attendance crew={@crew} recorded={@recorded}/> }
        if @plan is some(plan) and @harvest.promised < @harvest.details.hands {
          <Suggestions harvest={@harvest} plan={plan} other_hosts={@other_hosts}/>
        }
        if @can_change and @crew.our_day is some(day) {
          <SignUp harvest={@harvest} day={day}/>
        }
      </div>
    }
    <CrewList crew={@crew} other_hosts={@other_hosts}/>
  </div>
}

view Heading(harvest: ListedHarvest) {
  live starts = harvest.details.starts.map(time => locale.time(time)) else ""

  <hgroup>
    <h1>{harvest.details.title()}</h1>
    <p>{words.dotted(["Hosted by {harvest.host}", words.long_date(harvest.date), @starts])}</p>
    <MovedFrom harvest={harvest}/>
  </hgroup>
}

view CrewList(crew: Crew, other_hosts: List<OtherHost>) {
  <section class="card stack" id="crew">
    <h2>"The crew"</h2>
    <div class="large"><CrewMeter harvest={crew.harvest}/></div>
    if crew.kept is some(kept) {
      <p id="kept" class="muted">
        "{kept.places.with_noun("open place is", "open places are")} kept for those who have been "
        "asked, through {words.date(kept.through)}."
      </p>
    }
    if crew.members.is_empty() {
      <p class="muted">"Nobody has signed up."</p>
    } else {
      <ul class="list">
        for member in crew.members {
          <CrewRow harvest={crew.harvest} member={member} other_hosts={other_hosts}/>
        }
      </ul>
    }
  </section>
}

view CrewRow(harvest: ListedHarvest, member: CrewMember, other_hosts: List<OtherHost>) {
  live place = member.place.value

  <li>
    <Avatar name={member.name}/>
    <div>
      {member.name}
      if @place.more_asked > 0 { <small>"Asked for {@place.more_asked} more"</small> }
      if member.is_more_taken_back {
        <small>"{harvest.host} took back its request for more"</small>
      }
      if @place.answer is :taken_back { <small>"{harvest.host} took its request back"</small> }
      if @place.is_waiting() and harvest.is_ours and harvest.stage.crew_can_change() {
        <small><TakeBackButton harvest={harvest} member={member}/></small>
        <AlsoAskedLines household_id={member.household_id} other_hosts={other_hosts}/>
      }
    </div>
    match @place.answer {
      :promised => <span class="badge success">"Promised {@place.hands}"</span>
      :asked => <span class="badge warning">"Asked for {@place.hands}"</span>
      :declined => <span class="badge">"Can't come"</span>
      :released => <span class="badge">"Not needed"</span>
      :taken_back => <span class="badge">"No longer asked"</span>
    }
  </li>
}

view TakeBackButton(harvest: ListedHarvest, member: CrewMember) {
  live decision = calls.deciding_on(WaitingRequest {
    occasion: Occasion { harvest_id: harvest.id, date: harvest.date },
    household_id: member.household_id,
    promised: member.place.value.promised(),
    hands: member.place.value.awaited(),
  })

  <button
    class="link"
    aria-label="Take back the request to {member.name}"
    on.click={
      detail = "You can't ask them again unless you move the harvest. They may still offer hands."
      if await dialog.confirm(
        "Take back your request to {member.name}?",
        detail,
        accept: "Take it back",
        decline: "Keep asking",
      ) {
        await Server.asking.take_back(@decision.seen)
      }
    }
  >
    "Take back the request"
  </button>
}
