import test_tabs { css }
import server/scenarios
import ./main { play }
import ./village { household, march, post_harvest, record_hands, reply, work_for }

with scenarios, test_tabs

test "the book counts only confirmed days, and repays the oldest whichever was confirmed first" {
  play(() => {
    (quispe, mamani, condori, _) =
      (household("Quispe"), household("Mamani"), household("Condori"), household("Apaza"))
    work_for(quispe, host: mamani, march(-7), 2)
    work_for(mamani, host: quispe, march(0), 2)
    work_for(quispe, host: mamani, march(-17), 1)
    work_for(condori, host: quispe, march(-2), 3)

    (waiting, disputed) = (post_harvest(quispe, march(-1)), post_harvest(quispe, march(-3)))
    record_hands(quispe, waiting, mamani, 5)
    record_hands(quispe, disputed, mamani, 1)
    reply(mamani, disputed, 2)

    tab = quispe.client.open_tab("/book")
    expect tab.texts(css(".stats dd")) == ["1 day", "3 days", "2 days"]
    rows = tab.texts(css("tbody td")).chunks(5).map(cells => cells.join("|"))
    expect rows
      == ["Mamani|1 day|–|Feb 21, 2027|2", "Condori|–|3 days|Feb 26, 2027|0", "Apaza|–|–||0"]

    tab.click("Mamani")
    expect tab.is_visible("Mamani owes you 1 day") and tab.count(css(".entry")) == 5
    expect tab.texts(css(".khipu li")) == [
      "You worked Feb 11 2027 They worked Feb 28 2027",
      "You worked Feb 21 2027 They worked Feb 28 2027",
      "You worked Feb 21 2027 They owe",
    ]

    theirs = mamani.client.open_tab("/book/{quispe.id}")
    expect theirs.is_visible("You owe Quispe 1 day")
    expect theirs.texts(css(".khipu li"))[2] == "You owe They worked Feb 21 2027"
  })
}

test "agreeing that nobody came leaves two households even" {
  play(() => {
    (quispe, mamani) = (household("Quispe"), household("Mamani"))
    work_for(mamani, host: quispe, march(0), 0)
    tab = quispe.client.open_tab("/book/{mamani.id}")
    expect tab.is_visible("You're even") and tab.count(css(".knot")) == 0
  })
}
