import calls { Seen }
import test_tabs
import unicode
import server/backend
import server/scenarios
import ../share/values { Name }
import ./account { joined }
import ./main { play }
import ./newcomers
import ./rows { Resident }
import ./village {
  agree_to_question, apply, household, housemate, marks, rename, secretary, settle,
}

with scenarios

test "neighbors see the households in order, and a stranger sees none" {
  play(() => {
    (quispe, _) = (household("Quispe"), household("Condori"))
    expect quispe.client.send(Server.households.list()).map(it => it.details.name)
      == ["Condori", "Quispe"]
    expect joined("mal").send(Server.households.list()) fails e and e.kind is :forbidden
  })
}

test "a household can't take another's name, however it's capitalized" {
  play(() => {
    (quispe, _) = (household("Quispe"), household("Condori"))
    expect rename(quispe, "CONDORI") fails e
      and e.message == "There's already a household called CONDORI."
  })
}

test "someone whom the secretary takes out no longer acts for the household" {
  play(() => {
    quispe = household("Quispe")
    son = housemate(quispe, "Wilber")
    members = quispe.client.send(Server.households.ours()).members
    son_id = (members.first_where(it => it.name == "Wilber") else never).id
    taking_out = Server.households.take_out(quispe.id, son_id)
    expect quispe.client.send(taking_out) fails e and e.kind is :forbidden
    secretary().send(taking_out)
    agree_to_question(quispe)
    expect son.client.send(Server.households.ours()) fails e and e.kind is :forbidden
    expect secretary().send(taking_out) fails e
      and e.message == "They're no longer in that household."
  })
}

test "a name that only differs in its spacing or an invisible character is the same name" {
  play(() => {
    (quispe, choque) = (household("Quispe"), settle(joined("Choque"), "Ch'oque Alto"))
    lookalike: Name = each("Ch'oque  Alto", "Ch'oque Alto\u{200b}", "Ch\u{2019}oque Alto")
    expect rename(quispe, lookalike) fails e and e.message.contains("already a household")
    application = apply(joined("Rosa"), lookalike)
    expect application.value.namesake_id == choque.id
    expect secretary().send(Server.newcomers.let_in(application, none)) fails e
      and e.message.contains("already a household")
  })
}

test "a newcomer from Ch'uqi is offered that household, whichever mark they typed" with test_tabs {
  play(() => {
    (mamani, chuqi) = (household("Mamani"), settle(joined("Juana"), "Ch'uqi"))
    name: Name = each("Ch´uqi", "Ch`uqi", "Chʻuqi", "Chꞌuqi", "Ch′uqi", "Ch＇uqi")
    application = apply(joined("Rosa"), name)
    desk = secretary().open_tab("/desk")
    expect desk.value("Household for Rosa") == chuqi.id
    expect secretary().send(Server.newcomers.let_in(application, none)) fails e
      and e.message == "There's already a household called {name}."
    expect rename(mamani, name) fails e
      and e.message == "There's already a household called {name}."
    expect settle(joined("Luis"), "Chuqi").id != chuqi.id
  })
}

// ## Names that read the same

type Letter = a | enye | space | apostrophe
type Disguise = plain | other_form | invisible_before | invisible_after

fn plainly(letter: Letter) -> Text {
  match letter {
    :a => "a"
    :enye => "ñ"
    :space => " a"
    :apostrophe => "'"
  }
}

fn disguised(letter: Letter, disguise: Disguise) -> Text {
  match (disguise, letter) {
    (:plain, _) => plainly(letter)
    (:invisible_before, _) => "\u{200b}{plainly(letter)}"
    (:invisible_after, _) => "{plainly(letter)}\u{ad}\u{1}"
    (:other_form, :a) => "A"
    (:other_form, :enye) => "N\u{303}"
    (:other_form, :space) => "\u{a0} \u{2060} a"
    (:other_form, :apostrophe) => "\u{2bc}"
  }
}

test "a name finds a household just when it reads the same, however either was typed" (
  saved: [(Letter, Disguise); 3],
  typed: [(Letter, Disguise); 3],
  is_same_word: Bool,
) {
  letters = if is_same_word { saved.map(it => it.0) } else { typed.map(it => it.0) }
  name = Name.of("q{saved.map(it => disguised(it.0, it.1)).join("")}") else never
  var db = State {}
  db.households.put("first", Household { details: HouseholdDetails { name, hands: 3 } })
  wanted = List.filled_by(3, i => disguised(letters[i], typed[i].1)).join("")
  expect db.households_named("q{wanted}").has("first") == (letters == saved.map(it => it.0))
}

// The saltillo, ꞌ, is a letter, and has a capital of its own.
fn spellings(mark: Str) -> List<Name> {
  name = "Ch{mark}uqi Peña"
  [copy name, unicode.upper(name)].map(it => Name.of(it) else never)
}

test "no household is added or renamed with another's name, whatever the mark and case of either" {
  set_time_limit(2m)
  play(() => {
    mark = each(marks)
    chuqi = settle(joined("Juana"), each(spellings(mark)))
    (mamani, rosa, desk) = (household("Mamani"), joined("Rosa"), secretary())
    for name in marks.flat_map(spellings) {
      expect rename(mamani, name) fails e and e.message.contains("already a household")
      rosa.send(Server.newcomers.ask(HouseholdDetails { name, hands: 3 }))
      application = Seen.of(desk.send(Server.newcomers.waiting())[0].applicant)
      expect application.value.namesake_id == chuqi.id
      expect desk.send(Server.newcomers.let_in(application, none)) fails e
        and e.message.contains("already a household")
    }

    // An accent, or an apostrophe's being there at all, still makes another name.
    rename(mamani, Name.of("Ch{mark}uqi Pena") else never)
    expect settle(rosa, "Chuqi Peña").id != chuqi.id
  })
}

test "saved households whose names read the same can still change their other details" {
  names: [Name; 2] = each(["Quispe Alto", "Quispe  Alto"], ["Ch'uqi", "Ch´uqi"])
  var db = State {}
  for name in names {
    db.households.put(name, Household { details: HouseholdDetails { name, hands: 3 } })
    db.residents.put(name, Resident { household_id: name })
  }

  for name in names {
    saved = db.household(name)
    changed = HouseholdDetails { ..saved, hands: 5, phone: "71234567" }
    expect update(backend.fake_user(name), edit db, Clock.now(), Edit.of(saved, changed)) == changed
  }
}
