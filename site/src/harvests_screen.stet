// The village's harvests, a month at a time.
import icons { Icon }
import locale
import time { Date, YearMonth }
import ../../src/harvests { Month }
import ./harvest_parts { HarvestCard }
import ./layout { Shell }

view HarvestsScreen(month: YearMonth? = none) at "/harvests" in Shell {
  live shown = await Server.harvests.in_month(month)

  <title>"Harvests"</title>
  <header>
    <h1>{locale.date(@shown.month.first_day(), :month_and_year)}</h1>
    if @shown.month.plus_months(-1) is some(earlier) {
      <a class="button icon" aria-label="Previous month" href="/harvests?month={earlier}">
        <Icon name={icons.chevron_left}/>
      </a>
    }
    if @shown.month.plus_months(1) is some(later) {
      <a class="button icon" aria-label="Next month" href="/harvests?month={later}">
        <Icon name={icons.chevron_right}/>
      </a>
    }
    if @shown.may_host {
      <a class="button primary" href="/harvests/new">"Post a harvest"</a>
    }
  </header>
  <Calendar shown={@shown}/>
  if @shown.harvests.is_empty() {
    <p class="empty">"Nobody has posted a harvest for this month."</p>
  }
  <div class="cards">
    for harvest in @shown.harvests { <HarvestCard harvest={harvest}/> }
  </div>
}

view Calendar(shown: Month) {
  <div class="calendar">
    for weekday in ["Mon", "Tue", "Wed", "Thu", "Fri", "Sat", "Sun"] { <small>{weekday}</small> }
    for date in shown.month.first_day().through(shown.month.last_day()) key date.day {
      <div class="day" class.today={date == shown.today} style.grid-column="{date.weekday()}">
        <b>"{date.day}"</b>
        for harvest in shown.harvests if harvest.date == date and harvest.stage != :called_off {
          is_short = harvest.stage.crew_can_change() and harvest.promised < harvest.details.hands
          <a href="/harvests/{harvest.id}" class.ours={harvest.is_ours} class.short={is_short}>
            <span>{harvest.host}</span>
            if harvest.stage.crew_can_change() {
              <span>"{harvest.promised}/{harvest.details.hands}"</span>
            }
          </a>
        }
      </div>
    }
  </div>
}
