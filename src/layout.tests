// A fuller cooperative, to see that each screen fits. `busy_evening` also suits screenshots.
import test_tabs { BrowserTab, css }
import server/scenarios { TestClient, wait }
import ../share/fleece { Tally }
import ./helpers/actions { begin_return, change_herd, count, send_count, set_neighbors }
import ./helpers/fixture {
  Cooperative, Family, add_huanca, cooperative, family, full_herd, herd_details,
}
import ./herds
import ./main { play }
import ./pastures
import ./people { invited }
import ./register { Spot }

with scenarios, test_tabs

// Returns the coordinator, and then Rosa, Mateo and Justina, who hasn't reported.
pub fn busy_evening() -> (TestClient, Family, Family, Family) {
  (julia, _) = invited("Julia", :coordinator)
  rosa = family(julia, "Rosa", "Quispe", "Qochapampa")
  mateo = family(julia, "Mateo", "Mamani", "Wayra Loma")
  elena = family(julia, "Elena", "Condori", "Pukyu")
  justina = family(julia, "Justina", "Choquehuanca Ccallo", "Hatun Bofedal Alto")
  fermin = family(julia, "Fermin", "Apaza", "Kuntur Qaqa")
  lucia = family(julia, "Lucia", "Ticona", "Ichu Pata")
  huanca = julia.send(Server.herds.add(herd_details("Huanca", none, mateo.home_id)))
  change_herd(julia, rosa.herd_id, herd => herd.ear_mark = "Red and green ribbons")
  set_neighbors(julia, "Wayra Loma", [rosa.home_id, elena.home_id, fermin.home_id])
  set_neighbors(julia, "Hatun Bofedal Alto", [elena.home_id, lucia.home_id])
  set_neighbors(julia, "Kuntur Qaqa", [rosa.home_id, mateo.home_id])
  julia.send(Server.pastures.move(justina.home_id, Spot { column: 2, row: 1 }))

  note = "The fog came down early, by the stream."
  count(rosa, white: 37, black: 4, note: note)
  count(mateo, white: 43)
  send_count(julia, elena.herd_id, elena.home_id, Tally { ..full_herd, brown: 7, fawn: 11 })
  send_count(julia, huanca, mateo.home_id, Tally { ..full_herd, fawn: 13 })
  send_count(julia, fermin.herd_id, fermin.home_id, Tally { ..full_herd, gray: 1 })
  count(lucia)
  (julia, rosa, mateo, justina)
}

// The same a day later. Mateo has moved away with two of Rosa's, and says that he gave one back.
pub fn busy_next_evening() -> (TestClient, Family, Family, Family) {
  (julia, rosa, mateo, justina) = busy_evening()
  begin_return(mateo.herder, 1)
  wait(24h)
  count(rosa, white: 36, black: 4)
  count(mateo, white: 43, at: justina.home_id)
  (julia, rosa, mateo, justina)
}

test "every screen fits a phone" {
  set_time_limit(3m)
  play(() => {
    (julia, rosa, _, justina) = if each(true, false) { busy_evening() } else { busy_next_evening() }
    for (person, paths) in [
      (rosa.herder, "/ /board /history /account"),
      (justina.herder, "/"),
      (julia, "/ /herds /herds/new /herds/{rosa.herd_id} /pastures /people"),
    ] {
      tab = person.open_tab("/")
      tab.resize(360, 740)
      for path in paths.words() {
        tab.visit(path)
        expect not tab.overflows_horizontally(css("html"))
      }

      tab.close()
    }
  })
}

test "in a wide window, each date in the table of herds is on one line, however long the names" {
  play(() => {
    (julia, rosa, _, _) = busy_next_evening()
    if each(false, true) {
      (long, (_, herder_id)) = ("W".repeat(40), invited("w".repeat(40)))
      home_id = julia.send(Server.pastures.add(long))
      send_count(
        julia,
        julia.send(Server.herds.add(herd_details(long, herder_id, home_id))),
        home_id,
        full_herd,
      )
    }

    tab = each(julia, rosa.herder).open_tab("/board?lang={each("en", "es")}")
    tab.resize(1280, 900)
    dates = tab.bounding_boxes(css(".every-herd :is(.since, .last-left > span)"))
    expect dates.size >= 7 and dates.all(date => date.height < 30.0)
    expect not tab.overflows_horizontally(css(".every-herd"))
  })
}

test "each tab leads to its screen" {
  play(() => {
    coop = cooperative()
    (rosa, julia) = (coop.rosa.herder.open_tab("/account"), coop.julia.open_tab("/account"))
    for (tab, label, heading) in [
      (rosa, "My herd", "Quispe"),
      (rosa, "Board", "Sunday evening, Feb 28"),
      (rosa, "History", "History"),
      (julia, "Board", "Sunday evening, Feb 28"),
      (julia, "Herds", "Herds"),
      (julia, "Pastures", "Pastures"),
      (julia, "People", "People"),
    ] {
      tab.click(css("nav a", text: label))
      expect tab.texts(css("h1")) == [heading]
        and tab.texts(css(".shell > header [aria-current=page]")) == [label]
    }
  })
}

// The fixture's four pastures, and more up to this many.
fn with_pastures(total: Int) -> Cooperative {
  coop = cooperative()
  _ = add_huanca(coop)
  for number in 5..=total { _ = coop.julia.send(Server.pastures.add("Pampa {number}")) }
  coop
}

// How large the map's smallest names are on the screen. style.css draws them 15 units high.
fn name_pixels(tab: BrowserTab) -> F64 {
  view_box = (tab.attribute(css(".drawing"), "viewBox") else never).words().list()
  (width, height) = (view_box[2].to_float() else never, view_box[3].to_float() else never)
  drawn = tab.bounding_box(css(".drawing"))
  15.0 * min(drawn.width / width, drawn.height / height)
}

fn expect_readable(tab: BrowserTab) {
  expect name_pixels(tab) >= 12.0
  expect not tab.overflows_horizontally(css("html"))
  frame = tab.bounding_box(css(".sketch"))
  expect tab.bounding_boxes(css(".pasture-name")).any(name => name.overlaps(frame))
}

test "on a phone, both maps can be read from the start, however the pastures are spread" {
  set_time_limit(3m)
  play(() => {
    (total, spot) = each(
      (12, Spot { column: 3, row: 0 }),
      (12, Spot { column: 50, row: -50 }),
      (4, Spot { column: 3, row: 0 }),
      (4, Spot { column: 0, row: 30 }),
    )

    coop = with_pastures(total)
    coop.julia.send(Server.pastures.move(coop.far_pampa_id, spot))
    tab = coop.julia.open_tab("/account")
    tab.resize(390, 800)
    for path in ["/board", "/pastures", "/pastures?chosen={coop.far_pampa_id}"] {
      tab.visit(path)
      expect_readable(tab)
    }
  })
}

test "on a phone, the map pans to a pasture that's out of sight, and a tap opens it" {
  play(() => {
    tab = with_pastures(12).julia.open_tab("/account")
    tab.resize(390, 800)
    tab.visit("/pastures")
    (map, spring) = (css(".sketch"), css("[aria-label=Spring]"))
    expect not tab.bounding_box(spring).overlaps(tab.bounding_box(map))
    tab.finger_down(map, 330.0, 150.0)
    for x in [250.0, 150.0, 40.0] { tab.finger_move(map, x, 150.0) }
    wait(1s)
    tab.finger_up()
    expect tab.bounding_box(spring).overlaps(tab.bounding_box(map))
    tab.tap(spring)
    expect tab.value("Name") == "Spring"
    expect_readable(tab)
  })
}

test "on a phone, the list has each pasture's borders, and brings its form into sight" {
  play(() => {
    tab = with_pastures(12).julia.open_tab("/pastures")
    tab.resize(390, 800)
    listed = tab.texts(css(".pasture-list :is(strong, small)"))
    expect listed.size == 24
    expect listed[..4] == ["Far Pampa", "Adjoins nothing", "Lake", "Adjoins Ridge"]
    expect listed[20..] == ["Ridge", "Adjoins Lake and Spring", "Spring", "Adjoins Ridge"]
    for name in ["Spring", "Far Pampa"] {
      tab.click(css(".pasture-list strong", text: name))
      wait(1s)
      expect tab.value("Name") == name and 60.0 < tab.bounding_box("Name").y < 700.0
      expect_readable(tab)
    }

    tab.type("Adjoins", "spr")
    tab.click(css("[role=option]", text: "Spring"))
    tab.click("Save")
    borders = tab.texts(css(".pasture-list small"))
    expect (borders[0], borders[11]) == ("Adjoins Spring", "Adjoins Far Pampa and Ridge")
  })
}

test "on a phone, a pasture with the longest name and many borders still fits" {
  play(() => {
    (julia, name) = (with_pastures(12).julia, "W".repeat(40))
    others = julia.send(Server.pastures.land()).places.map(place => place.id)
    id = julia.send(Server.pastures.add(name))
    set_neighbors(julia, name, others)
    tab = julia.open_tab("/pastures")
    tab.resize(390, 800)
    for path in ["/pastures", "/pastures?chosen={id}", "/board"] {
      tab.visit(path)
      expect_readable(tab)
    }
  })
}
