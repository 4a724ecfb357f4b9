// Two herders see a return through, each on their own screen.
import calls { Seen }
import test_tabs { BrowserTab, css }
import server/scenarios { becomes_true, wait }
import ./board
import ./helpers/actions { begin_return, change_herd, change_profile, count, send_count }
import ./helpers/fixture { Cooperative, add_huanca, cooperative, tally }
import ./helpers/readings { tonight }
import ./helpers/stories { three_short_three_over }
import ./main { play }
import ./people { invited }
import ./returns

with scenarios, test_tabs

test "Mateo hands two over, Rosa confirms, and the third is still suggested" {
  play(() => {
    coop = three_short_three_over()
    (rosa, mateo) = (coop.rosa.herder.open_tab("/"), coop.mateo.herder.open_tab("/"))
    mateo.type("How many?", "2")
    mateo.click("I handed them over")
    expect mateo.texts(css(".half-confirmed h3, .half-confirmed .animals, .words span"))
      == ["Waiting for Rosa to confirm", "2 white", "Rosa hasn't confirmed", "Mateo confirmed"]
    expect not mateo.is_visible("Yes, I confirm")
    office = coop.julia.open_tab("/")
    expect office.texts(css(".figures dd")) == ["3", "0", "2", "0", "1", "0", "0"]
    expect office.texts(css(".finding button")) == ["Call it off", "Not the same animals"]

    expect becomes_true(10s, () => rosa.is_visible("Did Mateo bring these back?"))
    wait(1s)
    rosa.click("Yes, I confirm")
    expect rosa.texts(css(".findings h3, .findings .animals"))
      == ["Talk to Mateo", "1 white", "Back with Rosa, from Mateo", "2 white"]
    rosa.click("Correct the count")
    expect rosa.has_text(css("form .alert"), "before any strays went home")
    office.reload()
    expect office.texts(css(".figures dd")) == ["3", "2", "0", "0", "1", "0", "0"]
    expect office.texts(css(".finding button")) == ["Not the same animals"]

    // The last one needs no number.
    mateo.reload()
    expect not mateo.is_visible("How many?")
    mateo.click("I handed them over")
    expect tonight(coop.julia).totals.half_confirmed == 1
  })
}

test "two herders with one name are still two, and each is asked only for their own word" {
  play(() => {
    coop = three_short_three_over()
    (rosa, mateo) = (coop.rosa.herder, coop.mateo.herder)
    change_profile(mateo, it => it.name = "Rosa")
    (first, second) = each((rosa, mateo), (mateo, rosa))
    begin_return(first, 3)
    (waiting, asked) = (first.open_tab("/"), second.open_tab("/"))
    expect waiting.texts(css(".findings h2, .finding button"))
      == ["Confirmed by one herder", "Correct the number", "Call it off"]
    asked.click("Yes, I confirm")
    expect asked.texts(css(".findings h2, .finding button")) == ["Returned"]
  })
}

test "a herder who disagrees calls the return off, and the suggestion is back" {
  play(() => {
    coop = three_short_three_over()
    coop.rosa.herder.open_tab("/").click("They're back with me")
    expect coop.rosa.herder.open_tab("/").texts(css(".finding button"))
      == ["Correct the number", "Call it off"]
    expect coop.elena.herder.open_tab("/").count(css(".finding")) == 0
    mateo = coop.mateo.herder.open_tab("/")
    expect mateo.is_visible("Did you hand these to Rosa?")
    expect coop.elena.herder.open_tab("/board").count(css(".finding button")) == 0
    mateo.click("No, that's not right")
    expect mateo.texts(css(".findings h3, .findings .animals")) == ["Talk to Rosa", "3 white"]
  })
}

test "a slow confirmation is refused, in words, if the other count has been corrected" {
  play(() => {
    coop = three_short_three_over()
    rosa = coop.rosa.herder.open_tab("/")
    rosa.set_network(:late_request(2s))
    rosa.click("They're back with me")
    count(coop.mateo)
    expect becomes_true(10s, () => rosa.has_text(css("body"), "That's no longer suggested"))
    expect tonight(coop.julia).returns.is_empty()
  })
}

test "a herder is reminded of a return from an earlier evening, and confirms it there" {
  play(() => {
    coop = three_short_three_over()
    begin_return(coop.mateo.herder, 2)
    wait(24h)
    rosa = coop.rosa.herder.open_tab("/")
    rosa.click("A return from Sunday evening, Feb 28 is waiting for your answer.")
    expect rosa.texts(css(".finding button")) == ["Yes, I confirm", "No, that's not right"]
    rosa.click("Yes, I confirm")
    expect rosa.is_visible("Back with Rosa, from Mateo")
  })
}

test "a herd's new herder is asked about an earlier evening only if nobody kept it then" {
  play(() => {
    coop = three_short_three_over()
    (mamani, was_kept) = (coop.mateo.herd_id, each(true, false))
    if not was_kept {
      change_herd(coop.julia, mamani, herd => herd.herder_id = none)
      wait(24h)
      count(coop.rosa, white: 37)
      count(coop.mateo, white: 43, by: coop.julia)
    }

    begin_return(coop.rosa.herder, 3)
    begun_on = tonight(coop.julia).day
    wait(24h)
    (nilda, nilda_id) = invited("Nilda")
    change_herd(coop.julia, mamani, herd => herd.herder_id = nilda_id)
    expect tonight(nilda).unconfirmed_days.is_empty() == was_kept
    tab = nilda.open_tab("/history/{begun_on}")
    if was_kept {
      expect tab.texts(css(".finding h3, .finding button")) == ["Waiting for Mateo to confirm"]
    } else {
      tab.click("Yes, I confirm")
      expect tab.is_visible("Back with Rosa, from Mamani")
    }
  })
}

const too_late =
  "A coordinator can confirm only for a herd that was theirs when the evening opened."

test "a coordinator who takes Rosa's herd is told why she can't confirm, then or a day later" {
  play(() => {
    (coop, is_later) = (three_short_three_over(), each(false, true))
    begin_return(coop.mateo.herder, 3)
    sunday = tonight(coop.julia).day
    if is_later { wait(24h) }
    change_herd(coop.julia, coop.rosa.herd_id, herd => herd.herder_id = coop.julia_id)
    tab = coop.julia.open_tab(if is_later { "/history/{sunday}" } else { "/" })
    expect tab.texts(css(".finding h3, .finding .alert, .finding button")) == [
      if is_later { "Waiting for Rosa to confirm" } else { "Waiting for Quispe to confirm" },
      too_late,
      "Call it off",
    ]
  })
}

test "a coordinator who takes a herd that nobody kept confirms for it from the next evening" {
  play(() => {
    coop = cooperative()
    huanca = add_huanca(coop)
    (julia, rosa) = (coop.julia, coop.rosa.herder)
    change_herd(julia, huanca, herd => herd.herder_id = coop.julia_id)
    count_two_black_strays(coop, huanca)
    tab = julia.open_tab("/")
    expect tab.texts(css(".finding .alert, .finding button")) == [too_late, "They aren't mine"]
    tab.close()
    begin_return(rosa, 2)
    sunday = tonight(julia)
    confirming = Server.returns.confirm(Seen.of(sunday.returns[0]))
    expect julia.send(confirming) fails e and e.message == too_late

    wait(24h)
    expect julia.send(confirming) fails e and e.message == too_late
    expect tonight(julia).unconfirmed_days.is_empty()
    office = julia.open_tab("/history/{sunday.day}")
    expect office.texts(css(".finding .alert, .finding button")) == [too_late, "Call it off"]
    office.click("Call it off")
    expect julia.send(Server.board.on(sunday.day)).returns.is_empty()

    count_two_black_strays(coop, huanca)
    begin_return(rosa, 2)
    office.visit("/")
    office.click("Yes, I confirm")
    expect tonight(julia).totals.returned == 2
  })
}

// Two of the Huanca herd are with Rosa.
fn count_two_black_strays(coop: Cooperative, huanca: Str) {
  send_count(coop.julia, huanca, coop.rosa.home_id, tally(black: 3))
  count(coop.rosa, black: 7)
}

// The first press after a suggestion has changed on the screen only points that out.
fn take_back_changed(tab: BrowserTab) {
  tab.click("They're back with me")
  wait(1s)
  if tab.count(css(".answer"), showing: "changed") > 0 { tab.click("They're back with me") }
}

test "the last stray can be confirmed after a larger number was typed for it" {
  play(() => {
    coop = three_short_three_over()
    rosa = coop.rosa.herder.open_tab("/")
    rosa.type("How many?", "2")
    begin_return(coop.mateo.herder, 2)
    expect becomes_true(10s, () => rosa.is_visible("Did Mateo bring these back?"))
    wait(1s)
    rosa.click("Yes, I confirm")
    wait(1s)
    take_back_changed(rosa)
    expect rosa.texts(css(".field-error")) == []
    expect tonight(coop.julia).totals.half_confirmed == 1
  })
}

test "whatever was typed before a suggestion changed, what's on the card can be confirmed" {
  set_time_limit(3m)
  play(() => {
    coop = cooperative()
    count(coop.rosa, white: 36)
    count(coop.mateo, white: 43)
    (tab, animals) = (coop.rosa.herder.open_tab("/"), each(1, 2, 4))
    tab.type("How many?", each("1", "2", "9", ""))
    count(coop.mateo, white: 40 + animals)
    expect becomes_true(10s, () => tab.texts(css(".suggested .animals")) == ["{animals} white"])
    wait(1s)
    if each(false, true) { tab.reload() }
    if tab.is_visible("How many?") { tab.type("How many?", "{animals}") }
    take_back_changed(tab)
    expect tonight(coop.julia).totals.half_confirmed == animals
  })
}
