// The secretary's register: who is waiting, and who is in each household.
import calls
import icons { Icon }
import extra/data_table
import widgets/dialog
import ../../src/households { ListedHousehold, Member }
import ../../src/newcomers { Newcomer }
import ./words

pub view NewcomerRow(newcomer: Newcomer, village: List<ListedHousehold>, is_proposed: Bool) {
  live person = newcomer.applicant
  live decision = calls.deciding_on(@person)

  <li>
    <div>
      <strong>"{@person.name}, of the {@person.details.name} household"</strong>
      <small>
        {words.dotted([
          newcomer.email,
          words.hands(@person.details.hands),
          @person.details.hamlet,
          @person.details.phone,
        ])}
      </small>
    </div>
    <form class="row" on.submit={await Server.newcomers.let_in(@decision.seen, form)}>
      if is_proposed {
        <span class="badge warning">"Needs a second person"</span>
      } else {
        <select
          name="household_id"
          aria-label="Household for {@person.name}"
          value={@person.namesake_id else ""}
        >
          <option value="">"As a new household"</option>
          for household in village {
            <option value={household.id}>"Into {household.details.name}"</option>
          }
        </select>
        <button aria-label="Let {@person.name} in">"Let in"</button>
      }
      <button
        type="button"
        class="ghost"
        aria-label="Turn {@person.name} away"
        on.click={await Server.newcomers.turn_away(@decision.seen)}
      >
        "Turn away"
      </button>
    </form>
  </li>
}

pub view HouseholdTable(village: List<ListedHousehold>, proposed_ids: List<Text>) {
  live columns = [
    data_table.column("details.name", "Household"),
    data_table.column("details.hands", "Hands"),
    data_table.column("details.hamlet", "Hamlet"),
    data_table.column("details.phone", "Phone", sortable: false),
    data_table.column("people", "Who signs in", cell_class: "wrap", has_data: false),
  ]
  live table = data_table.table(village, household => household.id, @columns)

  <data_table.Table
    table={@table}
    label="Households"
    empty="Households appear here as you let people in."
  >
    view cell(household, field) {
      if field == "people" {
        for member in household.members {
          if proposed_ids.has(member.id) {
            <span class="member">
              {member.name}
              <span class="badge warning">"May be taken out"</span>
            </span>
          } else {
            <MemberChip household={household} member={member}/>
          }
        }
      } else {
        {@table.cell_text(household, field)}
      }
    }
  </data_table.Table>
  if @table.page_count > 1 { <data_table.Footer table={@table}/> }
}

view MemberChip(household: ListedHousehold, member: Member) {
  live question = "Take {member.name} out of {household.details.name}"

  <span class="member">
    {member.name}
    <button
      class="ghost icon small"
      aria-label={@question}
      on.click={
        detail = "Unless it's your own household, someone in it or another secretary has to agree. They'll have to ask to be let in again. The household keeps its days."
        if await dialog.confirm("{@question}?", detail, accept: "Take out", is_destructive: true) {
          await Server.households.take_out(household.id, member.id)
        }
      }
    >
      <Icon name={icons.x}/>
    </button>
  </span>
}
