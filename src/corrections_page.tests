// A herder corrects the number on a return from its card.
import test_tabs { BrowserTab, css }
import time
import server/scenarios { becomes_true, wait }
import ./helpers/actions { begin_return, change_herd, correct_return }
import ./helpers/readings { figures, progress, tonight }
import ./helpers/stories { three_short_three_over }
import ./main { play }

with scenarios, test_tabs

const card = ".half-confirmed :is(h3, .animals, .words span)"

fn save_number(tab: BrowserTab, typed: Str) {
  tab.type("The right number", typed)
  tab.click("Save")
}

test "Mateo corrects three to two, Rosa confirms two, and the board and the history follow" {
  play(() => {
    coop = three_short_three_over()
    (rosa, mateo) = (coop.rosa.herder.open_tab("/"), coop.mateo.herder.open_tab("/"))
    mateo.click("I handed them over")
    mateo.click("Correct the number")
    expect mateo.value("The right number") == "3" and mateo.is_focused("The right number")
    save_number(mateo, "2")
    expect mateo.texts(css(card))
      == ["Waiting for Rosa to confirm", "2 white", "Rosa hasn't confirmed", "Mateo confirmed"]
    expect not mateo.is_visible("The right number")
    office = coop.julia.open_tab("/")
    expect office.texts(css(".figures dd")) == ["3", "0", "2", "0", "1", "0", "0"]

    expect becomes_true(10s, () => rosa.texts(css(".half-confirmed .animals")) == ["2 white"])
    rosa.reload()
    expect rosa.is_visible("Did Mateo bring these back?")
    rosa.click("Yes, I confirm")
    expect not rosa.is_visible("Correct the number")
    office.reload()
    expect office.texts(css(".figures dd")) == ["3", "2", "0", "0", "1", "0", "0"]
    office.click("History")
    expect office.texts(css("tbody td"))[2..] == ["3", "2", "0", "0", "1"]
  })
}

test "whatever is typed outside the range gets the range, and the same number changes nothing" {
  play(() => {
    coop = three_short_three_over()
    begin_return(coop.mateo.herder, 2)
    (tab, before) = (coop.mateo.herder.open_tab("/"), tonight(coop.julia))
    tab.click("Correct the number")
    for typed in ["0", "4", "1.5", ""] {
      save_number(tab, typed)
      expect tab.texts(css(".field-error")) == ["It must be a whole number from 1 to 3."]
      expect progress(coop.julia) == (0, 2, 1)
    }

    tab.click("Cancel")
    tab.click("Correct the number")
    expect tab.value("The right number") == "2"
    tab.click("Save")
    expect not tab.is_visible("The right number") and tonight(coop.julia) == before
  })
}

test "Rosa corrects Mateo's number, and it's then his card that asks" {
  play(() => {
    coop = three_short_three_over()
    begin_return(coop.mateo.herder, 3)
    rosa = coop.rosa.herder.open_tab("/")
    expect rosa.texts(css(".finding button"))
      == ["Yes, I confirm", "Correct the number", "No, that's not right"]
    rosa.click("Correct the number")
    expect rosa.is_visible(
      "Saving a new number confirms it. Mateo is then asked to confirm it too."
    )
    save_number(rosa, "2")
    mateo = coop.mateo.herder.open_tab("/")
    expect mateo.texts(css(card))
      == ["Did you hand these to Rosa?", "2 white", "Rosa confirmed", "Mateo hasn't confirmed"]
    mateo.click("Yes, I confirm")
    expect progress(coop.julia) == (2, 0, 1)
  })
}

test "a press doesn't confirm a number that was corrected while the card was on the screen" {
  play(() => {
    coop = three_short_three_over()
    begin_return(coop.mateo.herder, 2)
    rosa = coop.rosa.herder.open_tab("/")
    correct_return(coop.mateo.herder, "3")
    expect becomes_true(10s, () => rosa.texts(css(".half-confirmed .animals")) == ["3 white"])
    wait(2s)
    rosa.click("Yes, I confirm")
    expect progress(coop.julia) == (0, 3, 0)
    wait(2s)
    rosa.click("Yes, I confirm")
    expect progress(coop.julia) == (3, 0, 0)
  })
}

test "a correction isn't saved over one that the other herder made while its form was open" {
  play(() => {
    coop = three_short_three_over()
    begin_return(coop.mateo.herder, 3)
    mateo = coop.mateo.herder.open_tab("/")
    mateo.click("Correct the number")
    mateo.type("The right number", "2")
    correct_return(coop.rosa.herder, "1")
    expect becomes_true(10s, () => mateo.is_visible("Did you hand these to Rosa?"))
    wait(2s)
    mateo.click("Save")
    expect progress(coop.julia) == (0, 1, 2)
    wait(2s)
    mateo.click("Save")
    expect progress(coop.julia) == (0, 2, 1) and mateo.is_visible("Waiting for Rosa to confirm")
  })
}

test "nobody but its two herders is offered the correction, nor a coordinator who borrows a herd" {
  play(() => {
    coop = three_short_three_over()
    begin_return(coop.mateo.herder, 3)
    expect coop.elena.herder.open_tab("/board").texts(css(".finding button")) == []
    if each(none, some(coop.rosa.herd_id), some(coop.mateo.herd_id)) is some(herd_id) {
      change_herd(coop.julia, herd_id, herd => herd.herder_id = coop.julia_id)
    }

    expect coop.julia.open_tab("/board").texts(css(".finding button")) == ["Call it off"]
  })
}

test "a correction that's saved after its evening has closed is refused, and is offered no more" {
  play(() => {
    coop = three_short_three_over()
    begin_return(coop.mateo.herder, 3)
    sunday = tonight(coop.julia).day
    mateo = coop.mateo.herder.open_tab("/history/{sunday}")
    mateo.click("Correct the number")
    wait(11h)
    save_number(mateo, "2")
    expect mateo.has_text(css(".correction"), "That evening isn't open.")
    expect figures(coop)[0].half_confirmed == 3
    for herder in [coop.mateo.herder, coop.rosa.herder] {
      for tab in [herder.open_tab("/"), herder.open_tab("/history/{sunday}")] {
        expect tab.texts(css(".finding .animals")) == ["3 white"]
        expect not tab.is_visible("Correct the number")
      }
    }
  })
}

test "his first screen moves on at 3 pm, and says that the correction there wasn't saved" {
  play(() => {
    coop = three_short_three_over()
    begin_return(coop.mateo.herder, 3)
    wait(until_the_close() - 1s)  // The page sends a slow save again after 2 s or so.
    (mateo, is_sent) = (coop.mateo.herder.open_tab("/"), each(true, false))
    mateo.click("Correct the number")
    mateo.type("The right number", "2")
    if is_sent {
      mateo.set_network(:late_request(5s))
      mateo.click("Save")
    }

    wait(2m)
    told = if is_sent { "That evening isn't open." } else { "You had typed: “2”" }
    expect mateo.has_text(css("body"), told)
    expect mateo.texts(css(".earlier :is(.animals, button)")) == ["3 white", "Call it off"]
  })
}

fn until_the_close() -> Duration {
  (time.parse("2027-03-01T15:00:00-05:00") else never) - Clock.now()
}

test "the correction and its refusal are in Spanish too" {
  play(() => {
    coop = three_short_three_over()
    begin_return(coop.mateo.herder, 2)
    tab = coop.mateo.herder.open_tab("/account")
    tab.click("Español")
    tab.click("Mi rebaño")
    tab.click("Corregir el número")
    tab.type("El número correcto", "4")
    tab.click("Guardar")
    expect tab.texts(css(".correction :is(.field-error, p)")) == [
      "Debe ser un número entero del 1 al 3.",
      "Al guardar un número nuevo, usted lo confirma. Luego se le pide a Rosa que también lo confirme.",
    ]
  })
}
