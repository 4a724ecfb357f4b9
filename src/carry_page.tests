// Reads back what the page shows of whatever has carried over from earlier evenings.
import calls { Edit, Seen }
import test_tabs { css }
import server/scenarios { wait }
import ./board { Board }
import ./helpers/actions { change_herd, count, count_all, set_neighbors }
import ./helpers/fixture { cooperative }
import ./helpers/readings { place_named, sheet_of, tonight }
import ./helpers/stories { left_unfinished, three_short_three_over }
import ./herds
import ./main { play }
import ./pastures
import ./people { invited }
import ./roles

with scenarios, test_tabs

const losses = ".unexplained h3, .unexplained .since, .unexplained .animals"

test "unexplained losses say since when, and the longest is first" {
  play(() => {
    (coop, is_rosa_first) = (cooperative(), each(true, false))
    (first, second) = if is_rosa_first { (coop.rosa, coop.elena) } else { (coop.elena, coop.rosa) }
    (first_name, second_name) = if is_rosa_first { ("Rosa", "Elena") } else { ("Elena", "Rosa") }
    for white in [40, 37, 37] {
      if white != 40 { wait(24h) }
      count(first, black: 4)
      count(coop.mateo)
      count(second, white: white)
    }

    (tab, tuesday) = (coop.julia.open_tab("/"), tonight(coop.julia))
    black: List<Text> = [first_name, "Short since Sunday, Feb 28", "1 black"]
    white: List<Text> = [second_name, "Short since Monday, Mar 1", "3 white"]
    expect tab.texts(css(losses)) == black + white
    tab.close()

    saved = coop.julia.send(Server.herds.one(first.herd_id))
    var changed = copy saved.details
    changed.expected.black = 4
    change = Edit.of(saved.details, changed)
    _ = coop.julia.send(Server.herds.update(first.herd_id, change, saved.tomorrow))
    wait(24h)
    count(first, black: 4)
    count(coop.mateo)
    count(second, white: 37)
    later = coop.julia.open_tab("/")
    expect later.texts(css(losses)) == white
    later.visit("/history/{tuesday.day}")
    expect later.texts(css(losses)) == black + white
    expect coop.julia.send(Server.board.on(tuesday.day)) == Board { ..tuesday, is_open: false }
  })
}

test "a silent herd's page and its line say what it was last left with, and no figure does" {
  play(() => {
    coop = three_short_three_over()
    wait(24h)
    count(coop.rosa, white: 37, at: coop.far_pampa_id)
    monday = coop.julia.open_tab("/")
    expect monday.texts(css("tbody .badge, tbody .since, .last-left > span")) == [
      "Hasn't reported",
      "Hasn't reported",
      "White: 3 over on Sunday, Feb 28",
      "3 short",
      "Short since Sunday, Feb 28",
    ]
    monday.close()

    wait(24h)
    (rosa, julia) = (coop.rosa.herder.open_tab("/"), coop.julia.open_tab("/"))
    (left, hers) = (css(".last-left > span"), "White: 3 short on Monday, Mar 1")
    expect rosa.texts(left) == [hers]
    expect julia.texts(left) == ["White: 3 over on Sunday, Feb 28", hers]
    expect julia.texts(css(".figures dd")).all(figure => figure == "0")
    julia.click("Count for Quispe")
    expect julia.texts(left) == [hers]

    count(coop.rosa, white: 38)
    rosa.reload()
    expect rosa.count(left) == 0
  })
}

test "a carried suggestion's card gives its first match, and is answered like any other" {
  play(() => {
    coop = three_short_three_over()
    wait(24h)
    count_all(coop, rosa: 37, mateo: 43, mateo_at: coop.elena.home_id)
    rosa = coop.rosa.herder.open_tab("/")
    expect rosa.texts(css(".suggested :is(h3, .animals, .since, .first-match)")) == [
      "Talk to Mateo",
      "3 white",
      "Short since Sunday, Feb 28",
      "Over since Sunday, Feb 28",
      "First matched on Sunday, Feb 28, at Lake and Ridge",
    ]
    expect rosa.texts(css(".pair .muted")) == ["Quispe", "Lake", "Mamani", "Spring"]
    rosa.click("They're back with me")
    coop.mateo.herder.open_tab("/").click("Yes, I confirm")
    expect tonight(coop.julia).totals.returned == 3
  })
}

test "a suggestion carries over from a pasture that has since been removed" {
  play(() => {
    coop = cooperative()
    set_neighbors(coop.julia, "Far Pampa", [coop.rosa.home_id])
    count_all(coop, rosa: 37, mateo: 43, mateo_at: coop.far_pampa_id)
    sunday = tonight(coop.julia).day
    wait(24h)
    coop.julia.send(Server.pastures.remove(Seen.of(place_named(coop.julia, "Far Pampa"))))
    expect sheet_of(coop.mateo.herder, coop.mateo.herd_id).likely_pasture_id == coop.mateo.home_id

    count_all(coop, rosa: 37, mateo: 43, mateo_at: coop.elena.home_id)
    rosa = coop.rosa.herder.open_tab("/")
    expect rosa.texts(css(".suggested :is(h3, .animals, .first-match)"))
      == ["Talk to Mateo", "3 white", "First matched on Sunday, Feb 28, at Lake and Far Pampa"]
    rosa.visit("/history/{sunday}")
    expect rosa.texts(css(".pair .muted")) == ["Quispe", "Lake", "Mamani", "Far Pampa"]
  })
}

test "the arrow between herds that have moved apart doesn't cover the pasture between them" {
  play(() => {
    coop = three_short_three_over()
    wait(24h)
    count_all(coop, rosa: 37, mateo: 43, mateo_at: coop.elena.home_id)
    count(coop.elena, at: coop.mateo.home_id)
    tab = coop.julia.open_tab("/")
    expect tab.texts(css(".trail text")) == ["3"]
    arrow = tab.bounding_box(css(".trail"))
    expect not tab.bounding_boxes(css(".pasture text")).any(name => name.overlaps(arrow))
  })
}

test "a silent finder is told that animals are missing near him only while they are" {
  play(() => {
    coop = three_short_three_over()
    wait(24h)
    count(coop.rosa, white: 37, at: coop.far_pampa_id)
    (mateo, alerts) = (coop.mateo.herder.open_tab("/"), css("main > .alert"))
    expect mateo.texts(alerts) == ["Your count could help Rosa."]
    count(coop.elena, white: 39)
    mateo.reload()
    expect mateo.texts(alerts) == [
      "Animals are missing near you. Your count could help Elena.",
      "Your count could help Rosa.",
    ]

    count(coop.elena)
    count(coop.rosa, white: 37)
    mateo.reload()
    expect mateo.texts(alerts) == ["Animals are missing near you. Your count could help Rosa."]
  })
}

test "a loss is near a silent herd if it's by its home, or by where it was last counted" {
  play(() => {
    coop = cooperative()
    count_all(coop, mateo_at: coop.far_pampa_id)
    wait(24h)
    count(coop.rosa, white: 37, at: each(coop.rosa.home_id, coop.far_pampa_id))
    expect coop.mateo.herder.open_tab("/").texts(css("main > .alert"))
      == ["Animals are missing near you. Your count could help Rosa."]
  })
}

const held = ".earlier :is(h3, .animals, p.muted, .begun, .alert, button)"

test "Rosa confirms an earlier return from the open evening, and the history counts it once" {
  play(() => {
    (coop, _) = left_unfinished()
    count_all(coop, rosa: 38, mateo: 43)
    rosa = coop.rosa.herder.open_tab("/")
    begun = "Begun on Sunday, Feb 28, as a return of 3"
    expect rosa.texts(css(held))
      == ["Did Mateo bring these back?", "2 white", begun, "Yes, I confirm", "No, that's not right"]
    rosa.click("Yes, I confirm")
    expect rosa.texts(css(held)) == ["Back with Rosa, from Mateo", "2 white", begun]
    rosa.click("Board")
    expect rosa.texts(css(".figures dd")) == ["2", "0", "0", "2", "0", "0", "0"]
    expect rosa.texts(css(".figures .earlier dt")) == ["In an earlier return"]
    rosa.click("History")
    expect rosa.texts(css("thead th"))[2..5]
      == ["Counted short", "Returned", "In an earlier return"]
    expect rosa.texts(css("tbody td")).join(" | ")
      == "Monday evening, Mar 1 | 3 / 3 | 2 | 0 | 2 | 0 | 0 | Sunday evening, Feb 28 | 3 / 3 | 3 | 3 | 0 | 0 | 0"
  })
}

test "above an earlier return whose owner is silent, the board doesn't say that nothing is missing" {
  play(() => {
    (coop, _) = left_unfinished()
    count(coop.mateo, white: 43)
    expect coop.julia.open_tab("/").texts(css(".findings :is(.empty, .animals)"))
      == ["No count so far is short, but some herds haven't reported.", "3 white"]
  })
}

test "a closed evening goes on listing what a return held there, after it's called off" {
  play(() => {
    (coop, _) = left_unfinished()
    count(coop.mateo, white: 43)
    monday = tonight(coop.julia).day
    wait(24h)
    mateo = coop.mateo.herder.open_tab("/")
    mateo.click("Call it off")
    expect mateo.texts(css(held)) == []
    mateo.visit("/history/{monday}")
    expect mateo.texts(css(held)) == [
      "Called off on a later evening",
      "3 white",
      "Quispe hasn't reported, so these aren't in this evening's figures.",
    ]
  })
}

test "whoever has taken a herd since can't answer its earlier return from the open evening" {
  play(() => {
    ((coop, _), role) = (left_unfinished(), each(roles.Role.herder, :coordinator))
    (nilda, nilda_id) = invited("Nilda", role)
    change_herd(coop.julia, coop.rosa.herd_id, herd => herd.herder_id = nilda_id)
    tab = nilda.open_tab("/")
    expect tab.texts(css(".earlier h3")) == ["Waiting for Rosa to confirm"]
    expect tab.texts(css(".earlier button")) == if role is :herder { [] } else { ["Call it off"] }
  })
}
