import test_tabs { css }
import server/scenarios
import ./account { signed_in }
import ./main { play }

with scenarios

test "the coordinator adds pastures, but not two with one name" with test_tabs {
  play(() => {
    tab = signed_in("admin").open_tab("/pastures")
    for name in ["Qochapampa", "Wayra Loma", " qochapampa"] {
      tab.type("New pasture", name)
      tab.click("Add")
    }

    expect tab.is_visible("Another pasture has that name.")
    expect tab.texts(css("main li")) == ["Qochapampa", "Wayra Loma"]
  })
}
