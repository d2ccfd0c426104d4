// Finding a household in the roll call.
import test_tabs { BrowserTab, role }
import server/scenarios
import ../share/values { Name }
import ./account { joined }
import ./main { play }
import ./village {
  apply, entry_at, four_households, household, march, marks, page, post_harvest, secretary, settle,
}

with scenarios, test_tabs

fn offered(tab: BrowserTab, typed: Str) -> List<Text> {
  tab.type("Another household", typed)
  tab.texts(role(:option))
}

test "a household is found with the spaces and the apostrophe that a phone types" {
  play(() => {
    (_, _, mamani, quispe) = four_households()
    _ = (settle(joined("Nina"), "Condori Nina"), settle(joined("Juana"), "Ch'uqi"))
    id = post_harvest(quispe, march(1))
    tab = page(quispe, id)
    expect offered(tab, "Condori ") == ["Condori", "Condori Nina"]
    expect offered(tab, "Condori  Nina") == ["Condori Nina"]
    for typed in ["Ch’uqi", "Ch´uqi"] { expect offered(tab, typed) == ["Ch'uqi"] }

    expect offered(tab, each("Mamani ", " mamani")) == ["Mamani"]
    tab.click(role(:option, "Mamani"))
    tab.click("Add")
    expect entry_at(mamani, id).figures.host == 1
  })
}

// Each way of typing these three words that reads as "Ch'uqi Peña Alta".
fn ways_to_type(mark: Str) -> List<Text> {
  [" ", "  ", "\u{a0}"].flat_map(gap => {
    name = "Ch{mark}uqi{gap}Peña{gap}Alta"
    ["{name}{gap}", "{gap}{name}", name]
  })
}

test "however a name was saved and is typed, the search offers that household and no other" {
  set_time_limit(2m)
  play(() => {
    saved =
      Name.of(each("Ch'uqi Peña Alta", " Ch´uqi  Peña\u{a0}Alta ", "CHꞋUQI PEÑA ALTA")) else never
    _ = (settle(joined("Juana"), saved), settle(joined("Luis"), "Chuqi Peña Alta"))
    quispe = household("Quispe")
    tab = page(quispe, post_harvest(quispe, march(1)))

    // A part of a name finds it too, with or without its accents.
    found = offered(tab, "'uqi")
    expect found.size == 1 and offered(tab, "pena").size == 2
    for typed in marks.flat_map(ways_to_type) { expect offered(tab, typed) == found }
  })
}

test "an accent makes another household at the desk, and the search offers both" {
  play(() => {
    (_, _, _, quispe) = four_households()
    _ = settle(joined("Juana"), "Peña")
    _ = apply(joined("Rosa"), "Pena")
    desk = secretary().open_tab("/desk")
    expect desk.value("Household for Rosa") == ""
    desk.click("Let Rosa in")
    expect offered(page(quispe, post_harvest(quispe, march(1), hands: 3)), "pena")
      == ["Pena", "Peña"]
  })
}
