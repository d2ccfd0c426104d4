// The screens on which a host posts a harvest and changes it.
import editing { Draft }
import router
import ../../share/values { HarvestDetails, Work }
import ../../src/crews
import ../../src/harvests
import ./layout { Field, Shell }

view NewHarvestScreen() at "/harvests/new" in Shell {
  var draft = Draft<HarvestDetails>.blank()

  <title>"Post a harvest"</title>
  <h1>"Post a harvest"</h1>
  <form
    class="card lone-form"
    edits={edit @draft}
    key={1}
    on.submit={
      id = await Server.harvests.post(form)
      form.reset()
      router.push("/harvests/{id}")
    }
  >
    <Field label="Date" name="date" type="date" required/>
    <HarvestFields details={edit @draft}/>
    <label>
      <input type="checkbox" name="is_over"/>
      "It has already happened, and I want to record who came"
    </label>
    <footer>
      <button class="primary">"Post"</button>
      <button type="button" class="ghost" on.click={router.push("/harvests")}>"Cancel"</button>
    </footer>
  </form>
}

view EditHarvestScreen(id: Text) at "/harvests/{id}/edit" in Shell {
  live crew = await Server.crews.of_harvest(id)
  var draft = Draft.of(@crew.harvest.details)

  <title>"Edit a harvest"</title>
  <h1>"Edit a harvest"</h1>
  <form
    class="card lone-form"
    edits={edit @draft}
    key={id}
    on.submit={
      await Server.harvests.update(id, form)
      router.push("/harvests/{id}")
    }
  >
    <HarvestFields details={edit @draft}/>
    <footer>
      <button class="primary">"Save"</button>
      <button type="button" class="ghost" on.click={router.push("/harvests/{id}")}>"Cancel"</button>
    </footer>
  </form>
}

view HarvestFields(edit details: Draft<HarvestDetails>) {
  <div class="fields">
    <Field label="Field" value={edit @details.field} required/>
    <Field label="Hands needed" type="number" value={edit @details.hands} required/>
  </div>
  <div class="fields">
    <label>
      "Work"
      <select value={edit @details.work}>
        for work in Work.all { <option value={work.name}>{work.label}</option> }
      </select>
    </label>
    <Field label="Starting at" type="time" value={edit @details.starts}/>
  </div>
  <label>
    "Note for the crew"
    <textarea
      value={edit @details.note}
      placeholder="Where to meet, what to bring, what's for lunch"
    ></textarea>
  </label>
}
