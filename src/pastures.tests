import calls { Seen }
import test_tabs { css }
import server/scenarios
import ./account { signed_in }
import ./helpers/actions { set_neighbors }
import ./helpers/readings { place_named }
import ./main { play }

with scenarios

test "the coordinator adds pastures, but not two with one name" with test_tabs {
  play(() => {
    tab = signed_in("admin").open_tab("/pastures")
    for name in ["Qochapampa", "Wayra Loma", " qochapampa"] {
      tab.type("New pasture", name)
      tab.click("Add")
    }

    expect tab.is_visible("Another pasture has that name.")
    expect tab.texts(css(".pasture-name")) == ["Qochapampa", "Wayra Loma"]
  })
}

test "a border that's recorded from one side shows from the other" with test_tabs {
  play(() => {
    julia = signed_in("admin")
    for name in ["Lake", "Ridge", "Spring"] { _ = julia.send(Server.pastures.add(name)) }
    tab = julia.open_tab("/pastures")
    tab.click(css("[aria-label=Lake]"))
    tab.type("Adjoins", "spr")
    tab.click(css("[role=option]", text: "Spring"))
    tab.click("Save")
    expect tab.count(css("line.path")) == 1
    expect tab.attribute(css("line.path"), "x2") == "460"

    tab.click(css("[aria-label=Spring]"))
    expect tab.texts(css(".chip")).map(chip => chip.starts_with("Lake")) == [true]
    tab.click("Remove")
    tab.click("Remove it")
    expect tab.texts(css(".pasture-name")) == ["Lake", "Ridge"]
    expect julia.send(Server.pastures.land()).borders.is_empty()
  })
}

test "a pasture moves to an empty spot, but not onto another" with test_tabs {
  play(() => {
    julia = signed_in("admin")
    (lake, _) = (julia.send(Server.pastures.add("Lake")), julia.send(Server.pastures.add("Ridge")))
    tab = julia.open_tab("/pastures?chosen={lake}")
    tab.click("Move to column 1, row 1")
    expect place_named(julia, "Lake").spot == Spot { column: 1, row: 1 }
    expect julia.send(Server.pastures.move(lake, place_named(julia, "Ridge").spot)) fails e
      and e.message == "Another pasture is already there."
  })
}

test "a pasture doesn't adjoin itself, the same one twice, or one that has gone" {
  play(() => {
    julia = signed_in("admin")
    (lake, ridge) =
      (julia.send(Server.pastures.add("Lake")), julia.send(Server.pastures.add("Ridge")))
    before_border = place_named(julia, "Ridge")
    set_neighbors(julia, "Lake", [lake, ridge, ridge])
    expect julia.send(Server.pastures.land()).borders == [Border { first: lake, second: ridge }]

    expect julia.send(Server.pastures.remove(Seen.of(before_border))) fails e
      and e.code == "changed_elsewhere"
    julia.send(Server.pastures.remove(Seen.of(place_named(julia, "Ridge"))))
    expect set_neighbors(julia, "Lake", [ridge]) fails e and e.message.contains("been removed")
  })
}
