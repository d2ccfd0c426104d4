import tasks
import test_tabs { css }
import server/scenarios
import ./asking
import ./book
import ./entries
import ./main { play }
import ./village {
  Family, ask_for, call_off, decline, four_households, march, occasion, page, post_harvest,
  record_hands, reply, sign_up, suggested, work_for,
}

with scenarios, test_tabs

// Mamani owes Quispe 2 days from April and Condori 2 from May. Quispe cuts and then threshes, and
// needs 2 hands for each.
data TwoDays { quispe: Family, mamani: Family, huanca: Family, cutting: Text, threshing: Text }

fn two_days(cut_on: Date = march(6)) -> TwoDays {
  (condori, huanca, mamani, quispe) = four_households()
  work_for(quispe, host: mamani, Date { year: 2026, month: 4, day: 10 }, 2)
  work_for(quispe, host: condori, Date { year: 2026, month: 5, day: 10 }, 2)
  cutting = post_harvest(quispe, cut_on, hands: 2)
  threshing = post_harvest(quispe, march(10), hands: 2)
  TwoDays { quispe, mamani, huanca, cutting, threshing }
}

fn suggested_at(host: Family, id: Text) -> List<Text> { suggested(page(host, id)) }

test "a request and then a promise speak for a neighbor's days, until they fall through" {
  play(() => {
    TwoDays { quispe, mamani, cutting, threshing, .. } = two_days()
    for id in [cutting, threshing] { expect suggested_at(quispe, id) == ["Mamani: Ask for 2"] }
    ask_for(quispe, cutting, mamani, 2)
    tab = page(quispe, threshing)
    tab.click("Also free that day (2)")
    shown: List<Text> = [
      "Condori Owes you 2 days, since May 10, 2026 3 hands free Ask for 2",
      "Huanca You're even 3 hands free Ask for 1",
      "Mamani Owes you 2 days, since Apr 10, 2026 2 days already spoken for 3 hands free Ask for 1",
    ]
    expect suggested(tab) == ["Condori: Ask for 2"] and tab.texts(css("#suggestions li")) == shown

    sign_up(mamani, cutting, 2)
    scenarios.wait(5s)
    expect suggested(tab) == ["Condori: Ask for 2"] and tab.texts(css("#suggestions li")) == shown
    expect quispe.client.send(Server.book.with_neighbor(mamani.id)).tally.they_owe.size == 2

    if each(true, false) { decline(mamani, cutting) } else { call_off(quispe, cutting) }

    expect suggested_at(quispe, threshing) == ["Mamani: Ask for 2"]
  })
}

test "a request speaks only for the places that it covers, and a promise to another host for none" {
  play(() => {
    TwoDays { quispe, mamani, huanca, cutting, threshing } = two_days()
    ask_for(quispe, cutting, mamani, 2)
    sign_up(mamani, post_harvest(huanca, march(6)), 2)
    expect suggested_at(quispe, threshing) == ["Mamani: Ask for 1", "Condori: Ask for 1"]
  })
}

test "hands that are spoken for beyond a debt count as days that the host owes" {
  play(() => {
    (condori, _, _, quispe) = four_households()
    work_for(quispe, host: condori, march(-5), 1)
    sign_up(condori, post_harvest(quispe, march(6), hands: 3), 3)
    expect suggested_at(quispe, post_harvest(quispe, march(10), hands: 2))
      == ["Huanca: Ask for 1", "Mamani: Ask for 1"]
  })
}

test "once a harvest's day has ended, only the host's number speaks, until the day counts" {
  play(() => {
    TwoDays { quispe, mamani, cutting, threshing, .. } = two_days(cut_on: march(1))
    sign_up(mamani, cutting, 2)
    expect suggested_at(quispe, threshing) == ["Condori: Ask for 2"]
    scenarios.wait(24h)
    mamani.client.send(Server.entries.report(cutting, 2))
    expect suggested_at(quispe, threshing) == ["Mamani: Ask for 2"]
    record_hands(quispe, cutting, mamani, 1)
    expect suggested_at(quispe, threshing) == ["Mamani: Ask for 1", "Condori: Ask for 1"]
    reply(quispe, cutting, 2)
    expect suggested_at(quispe, threshing) == ["Condori: Ask for 2"]
  })
}

test "on the day itself, the host's number takes the place of a promise or a request" {
  play(() => {
    TwoDays { quispe, mamani, cutting, threshing, .. } = two_days(cut_on: march(1))
    if each(true, false) {
      sign_up(mamani, cutting, 2)
    } else {
      ask_for(quispe, cutting, mamani, 2)
    }

    record_hands(quispe, cutting, mamani, 1)
    expect suggested_at(quispe, threshing) == ["Mamani: Ask for 1", "Condori: Ask for 1"]

    // The day that has counted repays one, and speaks for no other.
    reply(mamani, cutting, 1)
    expect suggested_at(quispe, threshing) == ["Mamani: Ask for 1", "Condori: Ask for 1"]
  })
}

test "of two requests for more at once, at two harvests, just one gets the last owed day" {
  play(() => {
    TwoDays { quispe, mamani, cutting, threshing, .. } = two_days()
    work_for(quispe, host: mamani, march(-5), 1)
    for id in [cutting, threshing] { sign_up(mamani, id, 1) }
    seen = [cutting, threshing].map(id => occasion(quispe, id))
    simulate(only: [], () => {
      replies =
        tasks.map_index(2, i => quispe.client.post_call(Server.asking.ask(seen[i], mamani.id, 1)))
      expect replies.count(it => it.status() == 200) == 1
      expect replies.count(it => it.contains("owes you are already spoken for")) == 1
    })
  })
}
