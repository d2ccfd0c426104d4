// The host's buttons for moving a harvest and calling it off.
import calls
import widgets/dialog
import ../../src/harvests { ListedHarvest, Occasion }
import ../../src/rescheduling
import ./layout { Field }

pub view RescheduleButtons(harvest: ListedHarvest) {
  live decision = calls.deciding_on(Occasion { harvest_id: harvest.id, date: harvest.date })
  var is_moving = false

  <button on.click={@is_moving = true}>"Change date"</button>
  <button
    on.click={
      detail = "The crew's hands will be free for other neighbors. This can't be undone."
      if await dialog.confirm(
        "Call this harvest off?",
        detail,
        accept: "Call it off",
        decline: "Keep it",
        is_destructive: true,
      ) {
        await Server.rescheduling.call_off(@decision.seen)
      }
    }
  >
    "Call off"
  </button>
  if @is_moving {
    <dialog.Dialog aria-label="Move this harvest" on.close={@is_moving = false}>
      <form
        on.submit={
          await Server.rescheduling.move(@decision.seen, form)
          @is_moving = false
        }
      >
        <hgroup>
          <h2>"Move this harvest"</h2>
          <p>"The crew promised the old date, so each household will be asked again."</p>
        </hgroup>
        <Field label="New date" name="date" type="date" required/>
        <footer>
          <button class="primary">"Move it"</button>
          <button type="button" class="ghost" on.click={@is_moving = false}>"Cancel"</button>
        </footer>
      </form>
    </dialog.Dialog>
  }
}
