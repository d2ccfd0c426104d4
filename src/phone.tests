// The page on a phone, with the longest names that people can type.
import test_tabs { css }
import server/scenarios
import ../share/values { Name }
import ./main { play }
import ./village { household, march, post_harvest }

with scenarios, test_tabs

fn longest(letter: Str) -> Name { Name.of(letter.repeat(60)) else never }

test "a field's long name wraps in its harvest's heading" {
  play(() => {
    quispe = household("Quispe")
    tab = quispe.client.open_tab("/harvests/{post_harvest(quispe, march(5), field: longest("m"))}")
    tab.resize(390, 800)
    expect not tab.overflows_horizontally(css("html"))
    expect not tab.overflows_horizontally(css("h1"))
  })
}
