// The example in README.md, step by step.
import test_tabs { BrowserTab, css, open_tab, role }
import server/scenarios
import ./account { join_by_form }
import ./main { play }
import ./village { secretary }

with scenarios, test_tabs

fn newcomer(name: Str, household: Str) -> BrowserTab {
  tab = open_tab("/", browser: name)
  join_by_form(tab, name)
  tab.type("Household name", household)
  tab.type("Hands who can work", "3")
  tab.click("Ask to be let in")
  tab
}

fn describe_harvest(tab: BrowserTab, date: Str, field: Str) {
  tab.click("Post a harvest")
  tab.type("Date", date)
  tab.type("Field", field)
  tab.type("Hands needed", "1")
}

test "two households are let in, confirm a day, and are suggested to return it" {
  play(() => {
    (rosa, luis) = (newcomer("Rosa", "Quispe"), newcomer("Luis", "Mamani"))
    desk = secretary().open_tab("/")
    desk.click("Desk")
    for name in ["Rosa", "Luis"] { desk.click("Let {name} in") }

    scenarios.wait(5s)
    describe_harvest(luis, "2027-02-28", "Pampa")
    luis.click("It has already happened, and I want to record who came")
    luis.click("Post")
    luis.type("Another household", "Quispe")
    luis.click(role(:option, "Quispe"))
    luis.click("Add")

    scenarios.wait(5s)
    rosa.click("Yes, 1 hand came")
    describe_harvest(rosa, "2027-03-08", "Loma")
    rosa.click("Post")
    expect rosa.texts(css(".chosen li"))
      == ["Mamani Owes you 1 day, since Feb 28, 2027 3 hands free Ask for 1"]
    rosa.click("Ask for 1 from Mamani")
    expect rosa.texts(css("#crew .badge")) == ["Asked for 1"]
  })
}
