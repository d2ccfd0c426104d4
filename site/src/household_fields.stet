// A household's fields, which a newcomer fills in and its people can later change.
import editing { Draft }
import ../../share/values { HouseholdDetails }
import ./layout { Field }

pub view HouseholdFields(edit household: Draft<HouseholdDetails>) {
  <div class="fields">
    <Field label="Household name" value={edit @household.name} required/>
    <Field label="Hands who can work" type="number" value={edit @household.hands} required/>
    <Field label="Hamlet" value={edit @household.hamlet}/>
    <Field label="Phone" type="tel" autocomplete="tel" value={edit @household.phone}/>
  </div>
}
