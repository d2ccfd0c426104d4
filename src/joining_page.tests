// Coming into the village, through the page.
import test_tabs { css, open_tab }
import server/scenarios { wait }
import ../share/values { Name }
import ./account { join_by_form, joined, signed_in }
import ./households
import ./main { play }
import ./newcomers
import ./people
import ./proposals
import ./village {
  agree_to_question, apply, person_of, questions_for, household, rename, secretary,
  secretarys_household,
}

with scenarios, test_tabs

test "a newcomer's page opens up when the secretary lets them in" {
  play(() => {
    tab = open_tab("/")
    join_by_form(tab, "Rosa")
    tab.type("Household name", "Quispe")
    tab.type("Hands who can work", "4")
    tab.type("Hamlet", "Jirira")
    tab.click("Ask to be let in")
    expect tab.texts(css("nav a")) == ["Today"]

    desk = secretary().open_tab("/desk")
    expect desk.texts(css("#newcomers small")) == ["Rosa@example.com · 4 hands · Jirira"]
    desk.click("Let Rosa in")
    expect desk.texts(css("tbody td")) == ["Quispe", "4", "Jirira", "", "Rosa"]
    wait(5s)
    expect tab.is_visible("Allin p'unchay, Rosa")
  })
}

test "the secretary adds a relative to their family, takes them out, and turns a stranger away" {
  play(() => {
    quispe = household("Quispe")
    _ = (apply(joined("Wilber"), "quispe"), apply(joined("Mal"), "Nobody"))
    desk = secretary().open_tab("/desk")
    desk.click("Let Wilber in")
    agree_to_question(quispe)
    desk.click("Turn Mal away")
    expect desk.is_visible("Nobody is waiting.") and desk.count(css("tbody tr")) == 1
    expect desk.texts(css(".member")).sorted() == ["Quispe", "Wilber"]
    desk.click("Take Wilber out of Quispe")
    desk.click("Take out")
    agree_to_question(quispe)
    expect quispe.client.open_tab("/household").is_visible("Quispe can sign in for it.")
  })
}

test "a household changes its hands, but not to a number that makes no sense" {
  play(() => {
    quispe = household("Quispe")
    tab = quispe.client.open_tab("/household")
    tab.type("Hands who can work", "-1")
    tab.click("Save")
    expect tab.is_visible("Enter a number of hands from 0 to 99.")
    tab.type("Hands who can work", "5")
    tab.click("Save")
    expect quispe.client.send(Server.households.ours()).details.hands == 5
  })
}

test "a household that takes a newcomer's name doesn't get them under the secretary's finger" {
  play(() => {
    quispe = household("Quispe")
    _ = apply(joined("Rosa"), "Vilca")
    desk = secretary().open_tab("/desk")
    expect desk.value("Household for Rosa") == ""
    rename(quispe, "Vilca")
    wait(5s)
    desk.click("Let Rosa in")
    expect quispe.client.send(Server.households.ours()).members.map(it => it.name) == ["Quispe"]
    expect questions_for(quispe).is_empty()
    expect desk.has_text(css("#newcomers"), "has changed since")
  })
}

type Meanwhile = nothing | a_household_is_renamed | a_household_is_added | the_application_changes

test "whatever happens while the desk is open, a press does what was first shown, or nothing" {
  play(() => {
    (quispe, rosa) = (household("Quispe"), joined("Rosa"))
    names: List<Name> = ["Quispe", "Vilca"]
    _ = apply(rosa, each(names))
    desk = secretary().open_tab("/desk")
    (shown, earlier) = (desk.value("Household for Rosa"), desk.texts(css("#newcomers strong")))
    change = each(Meanwhile.all)
    match change {
      :nothing => {}
      :a_household_is_renamed => rename(quispe, "Vilca")
      :a_household_is_added => _ = household("Vilca")
      :the_application_changes => _ = apply(rosa, each(names))
    }

    ids = secretary().send(Server.households.list()).map(it => it.id)
    wait(5s)
    is_as_shown =
      desk.value("Household for Rosa") == shown and desk.texts(css("#newcomers strong")) == earlier
    desk.click("Let Rosa in")
    if not questions_for(quispe).is_empty() { agree_to_question(quispe) }
    expect secretary().send(Server.proposals.waiting()).is_empty()
    expect rosa.send(Server.newcomers.standing()).is_in_village == is_as_shown
    if is_as_shown {
      home_id = rosa.send(Server.households.ours()).id
      expect if shown == "" { not ids.has(home_id) } else { home_id == shown }
    }
  })
}

// ## The second person

test "the household finds a secretary's proposal on its home screen, and refuses or agrees" {
  play(() => {
    (quispe, mamani, rosa) = (secretarys_household("Quispe"), household("Mamani"), joined("Rosa"))
    _ = apply(rosa, "Mamani")
    (desk, waiting) = (quispe.client.open_tab("/desk"), rosa.open_tab("/"))
    earlier = waiting.screen()
    desk.click("Let Rosa in")
    expect desk.texts(css("#questions button")) == ["Refuse"]
    expect desk.texts(css("#newcomers .badge")) == ["Needs a second person"]
    expect household("Condori").client.open_tab("/").is_visible("Nothing needs your answer.")

    home = mamani.client.open_tab("/")
    expect home.texts(css("#questions hgroup > *"))
      == ["Let Rosa into Mamani?", "Rosa@example.com · Proposed by Quispe"]
    expect not home.is_visible("Nothing needs your answer.")
    home.click("Refuse to let Rosa in")
    expect home.is_visible("Nothing needs your answer.")
    wait(5s)
    desk.click("Let Rosa in")
    wait(5s)
    expect waiting.screen() == earlier

    home.click("Agree to let Rosa in")
    wait(5s)
    expect waiting.is_visible("Allin p'unchay, Rosa") and desk.is_visible("Nobody is waiting.")
  })
}

test "a second secretary agrees at the desk to take someone out, who can then be disabled" {
  play(() => {
    (quispe, huanca, _) =
      (secretarys_household("Quispe"), secretarys_household("Huanca"), household("Mamani"))
    desk = quispe.client.open_tab("/desk")
    desk.click("Take Mamani out of Mamani")
    desk.click("Take out")
    expect desk.texts(css(".member .badge")) == ["May be taken out"]
    desk.click("Accounts and roles")
    expect desk.count(css(".list button")) == 0
    expect secretary().open_tab("/people").is_visible("Disable Mamani@example.com")

    second = huanca.client.open_tab("/desk")
    expect second.texts(css("#questions hgroup > *"))
      == ["Take Mamani out of Mamani?", "Mamani@example.com · Proposed by Quispe"]
    second.click("Agree to take Mamani out")
    expect second.texts(css(".member")) == ["Huanca", "Quispe"]
    desk.reload()
    desk.click("Disable Mamani@example.com")
    expect desk.is_visible("Enable Mamani@example.com")
  })
}

test "only an admin enables someone who is in a household" {
  play(() => {
    (clerk, huanca) = (secretarys_household("Quispe").client, household("Huanca"))
    person_id = person_of(huanca)
    office = secretary().open_tab("/people")
    office.click("Disable Huanca@example.com")
    expect clerk.open_tab("/people").count(css(".list button")) == 0
    expect clerk.send(Server.people.set_disabled(person_id, false)) fails e
      and e.message == "Only an admin can enable someone who is in a household."
    expect clerk.send(Server.people.list()).any(it => it.id == person_id and it.is_disabled)

    office.click("Enable Huanca@example.com")
    expect signed_in("Huanca").send(Server.households.ours()).id == huanca.id
  })
}
