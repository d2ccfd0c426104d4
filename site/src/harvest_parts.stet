// How a harvest is summed up in a list.
import locale
import time { Date }
import ../../src/harvests { ListedHarvest }
import ./words

pub view HarvestCard(harvest: ListedHarvest) {
  <a class="card harvest" href="/harvests/{harvest.id}">
    <DateLeaf date={harvest.date}/>
    <div>
      <h3>{harvest.host}</h3>
      <p class="muted">{harvest.details.title()}</p>
      <MovedFrom harvest={harvest}/>
      if harvest.stage.crew_can_change() { <CrewMeter harvest={harvest}/> }
      <OurPart harvest={harvest}/>
    </div>
  </a>
}

pub view MovedFrom(harvest: ListedHarvest) {
  if harvest.moved_from is some(date) {
    <small class="debt">"Moved from {words.date(date)}"</small>
  }
}

// A leaf from a wall calendar.
pub view DateLeaf(date: Date) {
  <span class="leaf" role="img" aria-label={words.long_date(date)}>
    <small>{locale.date(date, :short_month)}</small>
    <b>"{date.day}"</b>
    <small>{locale.date(date, :short_weekday)}</small>
  </span>
}

// A grain for each hand that's needed, filled in once it's promised.
pub view CrewMeter(harvest: ListedHarvest) {
  <div class="meter">
    for i in 0..harvest.details.hands { <i class.filled={i < harvest.promised}></i> }
    <small>"{harvest.promised} of {words.hands(harvest.details.hands)}"</small>
  </div>
}

view OurPart(harvest: ListedHarvest) {
  if harvest.stage is :called_off {
    <span class="badge danger">"Called off"</span>
  } else if harvest.is_ours {
    <span class="badge primary">"Your harvest"</span>
  } else if harvest.our_place is some(place) {
    if place.promised() > 0 {
      <span class="badge success">"You promised {words.hands(place.promised())}"</span>
    }
    if harvest.stage.crew_can_change() {
      if place.more_asked > 0 {
        <span class="badge warning">"You're asked for {place.more_asked} more"</span>
      } else if place.is_waiting() {
        <span class="badge warning">"You're asked"</span>
      } else if place.answer is :taken_back and harvest.moved_from is not none {
        <span class="badge">"No longer asked"</span>
      }
    }
  }
}
