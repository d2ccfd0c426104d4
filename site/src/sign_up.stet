// Where a neighbor promises hands to a harvest. The numbers may be out of date by the time they're
// sent, so the server decides.
import calls
import ../../src/crews { Offer, OurDay }
import ../../src/harvests { ListedHarvest }
import ./layout { Field }
import ./words

pub view SignUp(harvest: ListedHarvest, day: OurDay) {
  live promised = harvest.our_place?.promised() else 0
  live awaited = harvest.our_place?.awaited() else 0
  live hands = harvest.our_place?.hands else 1
  live more = harvest.our_place?.more_asked else 0
  live decision =
    calls.deciding_on(Offer { harvest_id: harvest.id, date: harvest.date, promised: @promised })
  live open_places = harvest.details.hands - harvest.promised

  // Once its day has counted, a household can only take back the hands that didn't work.
  live on_offer = if day.worked is some(worked) {
    if worked < @promised { max(1, worked) } else { 0 }
  } else {
    min(day.free_hands, day.room) + @promised
  }

  live may_decline = if @promised > 0 { (day.worked else 0) == 0 } else { @awaited > 0 }

  <section class="card stack" id="sign-up">
    <hgroup>
      <h2>
        if @promised > 0 {
          "You've promised {words.hands(@promised)}"
        } else if @awaited > 0 {
          "{harvest.host} asks you for {words.hands(@awaited)}"
        } else {
          "Lend a hand"
        }
      </h2>
      <p>
        "You have {words.hands(day.free_hands)} free that day, and the crew "
        if @open_places > 0 { "needs {@open_places} more." } else { "is full." }
      </p>
    </hgroup>
    if @more > 0 {
      <p class="alert">
        "{harvest.host} asks you for {@more} more, which would make {@hands + @more} hands in all."
      </p>
    }
    if day.worked is not none {
      <p class="alert">"Your day here is confirmed, so no more of your hands can be counted."</p>
    }
    if day.room < @open_places {
      <p class="alert">
        if day.room == 0 {
          "The open places are kept for households that {harvest.host} has asked."
        } else {
          "There's room for {day.room} more of your hands. The other open places are kept."
        }
      </p>
    }
    if day.owes > 0 {
      <a class="debt" href="/book/{harvest.host_id}">
        "You owe {harvest.host} {words.days(day.owes)}."
      </a>
    }
    if day.free_hands > 0 and day.why_busy is some(reason) {
      <p class="alert warning">"Your household {reason} that day."</p>
    }
    <form
      class="inline"
      on.submit={
        await Server.crews.promise(@decision.seen, form)
        form.reset()
      }
    >
      if @on_offer > 0 {
        <Field
          label="Hands"
          name="hands"
          type="number"
          min="1"
          value="{min(@hands + @more, @on_offer)}"
          required
        />
        <button class="primary">
          if @promised > 0 { "Change" } else { "Sign up" }
        </button>
      }
      if @more > 0 {
        <button type="button" on.click={await Server.crews.decline_more(@decision.seen)}>
          "We can't send more"
        </button>
      }
      if @may_decline {
        <button type="button" on.click={await Server.crews.decline(@decision.seen)}>
          "We can't come"
        </button>
      }
    </form>
  </section>
}
