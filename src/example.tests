// The example in README.md, step by step. Keep the two the same.
import test_tabs { BrowserTab, css, open_tab }
import server/scenarios { checkpoint }
import ./account { mailed_code, sign_in_by_form }
import ./main { play }

test "the README's example ends with three strays that both herders have confirmed"
    with scenarios, test_tabs {
  play(() => {
    tab = open_tab("/")
    sign_in_by_form(tab, "admin", "a-password")

    tab.click("Pastures")
    for name in ["Lake", "Ridge"] {
      tab.type("New pasture", name)
      tab.click("Add")
    }

    tab.click(css("[aria-label=Lake]"))
    tab.type("Adjoins", "Ridge")
    tab.click(css("[role=option]", text: "Ridge"))
    tab.click("Save")

    tab.click("People")
    (rosas_link, mateos_link) = (invite(tab, "Rosa"), invite(tab, "Mateo"))

    tab.click("Herds")
    add_herd(tab, "Quispe", "Rosa (rosa@example.com)", "Lake")
    add_herd(tab, "Mamani", "Mateo (mateo@example.com)", "Ridge")

    accept(tab, rosas_link, "rosa")
    tab.type("White", "37")
    tab.click("Send the count")
    expect tab.texts(css(".findings :is(h2, .animals)")) == ["Waiting on a neighbor", "3 white"]

    accept(tab, mateos_link, "mateo")
    tab.type("White", "43")
    tab.click("Send the count")
    expect tab.is_visible("Talk to Rosa")
    tab.click("I handed them over")

    sign_out(tab)
    sign_in_by_form(tab, "rosa", "a-password")
    tab.click("Yes, I confirm")
    expect tab.is_visible("Back with Rosa, from Mateo")
    tab.click("Board")
    expect tab.texts(css(".figures .returned :is(dt, dd)")) == ["Returned", "3"]
  })
}

// Returns the link in their mail.
fn invite(tab: BrowserTab, name: Str) -> Text {
  since = checkpoint()
  tab.type("Their name", name)
  tab.type("Their email", "{name.lower_ascii()}@example.com")
  tab.click("Invite")
  "/reset#{mailed_code(name, since)}"
}

fn add_herd(tab: BrowserTab, name: Str, herder: Str, home: Str) {
  tab.click("Add a herd")
  tab.type("Name", name)
  tab.type("Herder", herder)
  tab.type("Home pasture", home)
  tab.type("White", "40")
  tab.click("Save")
}

fn accept(tab: BrowserTab, link: Str, name: Str) {
  sign_out(tab)
  tab.visit(link)
  tab.type("Password", "a-password")
  tab.click("Set password")
  tab.click("Sign in with it")
  sign_in_by_form(tab, name, "a-password")
}

fn sign_out(tab: BrowserTab) {
  tab.click("Your account")
  tab.click("Sign out")
}
