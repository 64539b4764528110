// Follows "A first job" in README.md, step by step, so that it stays true.
import test_tabs { BrowserTab, css, open_tab }
import server/scenarios { Checkpoint, becomes_true }
import ./account { mailed_code, sign_in_by_form }
import ./main { play }

with scenarios, test_tabs

fn accept_invitation(tab: BrowserTab, name: Str) {
  tab.visit("/reset#{mailed_code(name, Checkpoint {})}")
  tab.type("Password", "a-password")
  tab.click("Set password")
  tab.click("Sign in with it")
  sign_in_by_form(tab, name, "a-password")
}

fn set_up_by_forms(tab: BrowserTab) {
  tab.click("Stores")
  for (name, aisles, hours) in [("Corner", "4", "2"), ("Mall", "20", "10")] {
    tab.click("Add a store")
    tab.type("Name", name)
    tab.type("Aisles", aisles)
    tab.type("Spare hours a week", hours)
    tab.click("Save")
  }

  tab.click("Departments")
  tab.type("New department", "Pricing")
  tab.click("Add")
  tab.click("People")
  for (name, place) in [("Pat", "Department: Pricing"), ("Max", "Store: Mall")] {
    tab.click("Invite someone")
    tab.type("Their name", name)
    tab.type("Their email", "{name.lower_ascii()}@example.com")
    tab.type("Where they work", place)
    tab.click("Invite")
  }
}

test "a job that would overload one store is released to another, and is ticked off there" {
  set_time_limit(2m)
  play(() => {
    (first, second) = (open_tab("/"), open_tab("/", browser: "private"))
    sign_in_by_form(first, "admin", "a-password")
    set_up_by_forms(first)

    accept_invitation(second, "pat")
    second.click("Propose a job")
    second.type("What should stores do?", "Change shelf labels")
    second.type("Fixed minutes", "100")
    second.type("Minutes per aisle", "10")
    second.type("Which week?", "Mar 1 – Mar 7 · This week")
    expect second.is_visible("This would overload Corner.")
    expect second.texts(css(".outcome")) == ["20 min over", "5 h left"]
    second.click("Send for a decision")

    first.click("Week")
    first.click("Change shelf labels")
    expect first.is_disabled("Release…")
    for button in ["Leave out overloaded stores", "Release…", "Release"] { first.click(button) }

    accept_invitation(second, "max")
    expect second.texts(css(".item .minutes")) == ["5 h"]
    second.click("Change shelf labels")
    expect becomes_true(15s, () => first.is_visible("1 of 2"))
    first.click("Outstanding")
    expect first.texts(css("td[data-label=Store], td[data-label=Why]")) == ["Corner", "Left out"]
  })
}
