// Finding a household in the roll call.
import test_tabs { BrowserTab, role }
import server/scenarios
import ./account { joined }
import ./main { play }
import ./village { entry_at, four_households, march, post_harvest, settle }

with scenarios, test_tabs

fn offered(tab: BrowserTab, typed: Str) -> List<Text> {
  tab.type("Another household", typed)
  tab.texts(role(:option))
}

test "a household is found with the spaces and the apostrophe that a phone types" {
  play(() => {
    (_, _, mamani, quispe) = four_households()
    _ = (settle(joined("Nina"), "Condori Nina"), settle(joined("Juana"), "Ch'uqi"))
    id = post_harvest(quispe, march(1))
    tab = quispe.client.open_tab("/harvests/{id}")
    expect offered(tab, "Condori ") == ["Condori", "Condori Nina"]
    expect offered(tab, "Condori  Nina") == ["Condori Nina"]
    for typed in ["Ch’uqi", "Ch´uqi"] { expect offered(tab, typed) == ["Ch'uqi"] }

    expect offered(tab, each("Mamani ", " mamani")) == ["Mamani"]
    tab.click(role(:option, "Mamani"))
    tab.click("Add")
    expect entry_at(mamani, id).figures.host == 1
  })
}
