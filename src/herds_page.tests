// The coordinator changes a herd's numbers, and says with which evening they begin.
import test_tabs { BrowserTab, css }
import server/scenarios { becomes_true, kill, start, wait }
import ./helpers/actions { begin_return, count, set_white }
import ./helpers/fixture { Cooperative, add_huanca, cooperative }
import ./helpers/readings { lines, tonight, white_on_sheet }
import ./helpers/stories { three_short_three_over }
import ./herds
import ./main { play }

with scenarios, test_tabs

const sunday = "Sunday evening, Feb 28"
const monday = "Monday evening, Mar 1"

fn mamani_form(coop: Cooperative) -> BrowserTab {
  coop.julia.open_tab("/herds/{coop.mateo.herd_id}")
}

fn save_from(tab: BrowserTab, evening: Str) {
  tab.click(evening)
  tab.click("Save")
}

test "new numbers aren't saved until an evening is chosen, whether or not the count is in" {
  play(() => {
    (coop, is_in) = (cooperative(), each(false, true))
    count(coop.rosa, white: 37)
    if is_in { count(coop.mateo) }
    (tab, saved) = (mamani_form(coop), coop.julia.send(Server.herds.one(coop.mateo.herd_id)))
    tab.type("White", "37")
    tab.type("Ear mark", "Blue")
    expect not tab.is_checked(sunday) and not tab.is_checked(monday)
    tab.click("Save")
    expect tab.texts(css(".field-error")) == ["Choose the evening that these numbers begin with."]
    expect coop.julia.send(Server.herds.one(coop.mateo.herd_id)) == saved

    save_from(tab, sunday)
    if not is_in { count(coop.mateo) }
    expect lines(coop) == ["Quispe asks Mamani for 3 white"]
  })
}

test "numbers wait through another change and a restart, and can be brought forward" {
  play(() => {
    coop = cooperative()
    _ = add_huanca(coop)
    count(coop.mateo)
    tab = mamani_form(coop)
    tab.type("White", "37")
    save_from(tab, monday)
    expect tab.texts(css("tbody tr:nth-child(3) td")).join(" ")
      == "Mamani New numbers waiting Mateo Ridge 40 12 9 0 5 2 68"

    tab.click("Mamani")
    tab.type("Ear mark", "Blue")
    tab.click("Save")
    kill()
    start([])
    expect lines(coop).is_empty()
    tab.visit("/herds/{coop.mateo.herd_id}")
    expect tab.value("Ear mark") == "Blue" and tab.value("White") == "37"
    expect tab.has_text(css("form .alert"), "These numbers are waiting for {monday}.")
    expect tab.texts(css(".hint")) == [40, 12, 9, 0, 5, 2].map(heads => "{heads} in force")
    expect not tab.is_checked(sunday) and not tab.is_checked(monday)

    save_from(tab, sunday)
    expect lines(coop) == ["Mamani has 3 spare white"]
    tab.click("Mamani")
    expect tab.count(css("form .alert, .hint, [type=radio]")) == 0
  })
}

test "numbers that wait are replaced only once an evening is chosen again" {
  play(() => {
    coop = cooperative()
    set_white(coop.julia, coop.mateo.herd_id, 37, :tomorrow)
    (tab, white) = (mamani_form(coop), each(35, 40))
    tab.type("White", "{white}")
    tab.click("Save")
    expect tab.count(css(".field-error")) == 1
    save_from(tab, monday)
    expect tab.is_visible("New numbers waiting") == (white != 40)
    expect white_on_sheet(coop.mateo) == 40
    tab.close()
    wait(each(24h, 72h))
    expect white_on_sheet(coop.mateo) == white
  })
}

test "numbers that would leave a return without its animals can only wait" {
  play(() => {
    coop = three_short_three_over()
    begin_return(coop.mateo.herder, 3)
    (board, saved) = (tonight(coop.julia), coop.julia.send(Server.herds.one(coop.mateo.herd_id)))
    tab = mamani_form(coop)
    tab.type("White", "43")
    save_from(tab, sunday)
    expect tab.has_text(css(".form-error"), "A return is recorded against this count")
    expect coop.julia.send(Server.herds.one(coop.mateo.herd_id)) == saved

    save_from(tab, monday)
    expect tab.is_visible("New numbers waiting")
    expect tonight(coop.julia) == board and board.totals.half_confirmed == 3
  })
}

test "a choice that was never saved isn't there when she comes back" {
  play(() => {
    coop = cooperative()
    set_white(coop.julia, coop.mateo.herd_id, 37, :tomorrow)
    tab = mamani_form(coop)
    tab.click(sunday)
    tab.click(each("Cancel", "Herds"))
    tab.click("Mamani")
    expect not tab.is_checked(sunday) and not tab.is_checked(monday)
  })
}

test "a choice that's made before 3 pm and saved after it never moves to another date" {
  play(() => {
    (coop, chosen) = (cooperative(), each(sunday, monday))
    wait(10h + 59m)
    tab = mamani_form(coop)
    tab.type("White", "37")
    tab.click(chosen)
    expect becomes_true(2m, () => tab.is_visible("Tuesday evening, Mar 2"))
    wait(1s)
    tab.click("Save")
    expect tab.count(css(".field-error")) == if chosen == sunday { 1 } else { 0 }
    expect white_on_sheet(coop.mateo) == if chosen == sunday { 40 } else { 37 }
  })
}
