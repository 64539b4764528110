// A proposal's form keeps what's in it until it's sent or cancelled.
import json
import random
import test_tabs { BrowserTab, css }
import server/scenarios { wait }
import ./account { join_by_form, sign_in_by_form, signed_in }
import ./board
import ./job { Terms }
import ./main { play }
import ./region { Region, proposal, propose_job, set_up_region, this_week }
import ./stores

with scenarios, test_tabs

data Shown {
  title: Text = "",
  instructions: Text = "",
  fixed: Text = "0",
  per_aisle: Text = "0",
  week: Text = "{this_week + 1}",
  repeat: Text = "1",
  corner: Bool = true,
  mall: Bool = true,
}

// An edit's form has no Repeat.
fn shown(tab: BrowserTab) -> Shown {
  Shown {
    title: tab.value("What should stores do?"),
    instructions: tab.value("Instructions for stores"),
    fixed: tab.value("Fixed minutes"),
    per_aisle: tab.value("Minutes per aisle"),
    week: tab.value("Which week?"),
    repeat: if tab.address().ends_with("/edit") { "1" } else { tab.value("Repeat") },
    corner: tab.is_checked("Corner"),
    mall: tab.is_checked("Mall"),
  }
}

fn fill_in(tab: BrowserTab) -> Shown {
  tab.type("What should stores do?", "Change labels")
  tab.type("Instructions for stores", "Start at the door.")
  tab.type("Fixed minutes", "20")
  tab.type("Minutes per aisle", "5")
  tab.type("Which week?", "Mar 15 – Mar 21 · In 2 weeks")
  tab.type("Repeat", "3 weeks running")
  tab.click("Corner")
  Shown {
    title: "Change labels",
    instructions: "Start at the door.",
    fixed: "20",
    per_aisle: "5",
    week: "{this_week + 2}",
    repeat: "3",
    corner: false,
  }
}

fn add_store(region: Region, name: Str) {
  _ = region.rita.send(Server.stores.add(stores.StoreDetails { name, aisles: 1, spare_hours: 2 }))
}

fn sign_out(tab: BrowserTab) {
  tab.click("Your menu")
  tab.click("Sign out")
}

test "a proposal outlasts a reload and a visit elsewhere, and is then sent as it was left" {
  play(() => {
    region = set_up_region()
    tab = region.pat.open_tab("/propose")
    filled = fill_in(tab)
    tab.reload()
    expect shown(tab) == filled and tab.is_visible("6 h in all")
    tab.click(css("nav a", text: "Stores"))
    tab.back()
    expect shown(tab) == filled and tab.is_visible("6 h in all")

    tab.click("Send for a decision")
    terms = Terms {
      ..region.terms("Change labels", 20, 5),
      instructions: "Start at the door.",
      store_ids: [region.mall],
    }

    expect region.pat.send(Server.board.every_job(true))
        .map(it => proposal(region.pat, it.id).terms)
      == [2, 3, 4].map(ahead => Terms { ..terms, week: this_week + ahead })
    tab.visit("/propose")
    expect shown(tab) == Shown {}
  })
}

test "the next person to sign in on a device finds nothing of an unsent proposal" {
  set_time_limit(2m)
  play(() => {
    tab = set_up_region().pat.open_tab("/propose")
    _ = fill_in(tab)
    signs_out = each(true, false)
    if signs_out {
      sign_out(tab)
    } else {
      scenarios.move_clock(scenarios.day * 31)
      expect scenarios.becomes_true(1m, () => tab.is_visible("Your session has ended."))
    }

    sign_in_by_form(tab, "sam", "a-password")
    tab.visit("/propose")
    expect shown(tab) == Shown { week: "{this_week + if signs_out { 1 } else { 5 }}" }
    expect not tab.screen().contains("Change labels")
    for area in test_tabs.TabStorageArea.all {
      expect tab.stored_keys(area)
        .all(key => not (tab.stored(area, key) else "").contains("labels"))
    }
  })
}

test "a new week or a new store changes a fresh form, and not one that has been begun" {
  play(() => {
    region = set_up_region()
    tab = region.pat.open_tab("/propose")
    tab.type("What should stores do?", "Labels")
    if each(true, false) { tab.click("Corner") }
    begun = shown(tab)
    add_store(region, "Kiosk")
    scenarios.move_clock(168h)
    wait(15s)
    take_step(tab, :new, each(:reload, :leave_and_come_back))
    expect shown(tab) == begun and not tab.is_checked("Kiosk")

    tab.click(each("Discard", "Cancel"))
    if tab.address() != "/propose" { tab.click("Propose a job") }
    expect shown(tab) == Shown { week: "{this_week + 2}" } and tab.is_checked("Kiosk")
  })
}

test "a blank form starts afresh while a form that was begun weeks ago is open in another tab" {
  play(() => {
    region = set_up_region()
    first = region.pat.open_tab("/propose")
    first.type("What should stores do?", "Labels")
    add_store(region, "Quay")
    scenarios.move_clock(168h)
    second = region.pat.open_tab("/propose")
    expect shown(second) == Shown { week: "{this_week + 2}" } and second.is_checked("Quay")

    second.type("What should stores do?", "Posters")
    second.type("Fixed minutes", "5")
    second.click("Send for a decision")
    sent = proposal(region.pat, region.pat.send(Server.board.every_job(true))[0].id).terms
    expect (sent.title, sent.week, sent.store_ids.size) == ("Posters", this_week + 2, 3)
    second.visit("/propose")
    expect shown(second) == Shown { week: "{this_week + 2}" } and second.is_checked("Quay")

    scenarios.move_clock(168h)
    second.visit("/propose")
    expect shown(second) == Shown { week: "{this_week + 3}" } and second.is_checked("Quay")
    expect shown(first) == Shown { title: "Labels" } and not first.is_checked("Quay")
    second.click("Continue here")
    expect shown(second) == Shown { title: "Labels" } and not second.is_checked("Quay")
    second.reload()
    expect shown(second) == Shown { title: "Labels" } and not second.is_checked("Quay")
  })
}

test "a form starts afresh once another tab has taken its draft" {
  play(() => {
    region = set_up_region()
    first = region.pat.open_tab("/propose")
    first.type("What should stores do?", "Labels")
    add_store(region, "Quay")
    scenarios.move_clock(168h)
    wait(15s)
    region.pat.open_tab("/propose").click("Continue here")
    expect shown(first) == Shown { week: "{this_week + 2}" } and first.is_checked("Quay")
    scenarios.move_clock(168h)
    add_store(region, "Kiosk")
    wait(15s)
    expect shown(first) == Shown { week: "{this_week + 3}" } and first.is_checked("Kiosk")
  })
}

test "a reloaded tab goes back to its own draft, and a new tab to the one that was shown last" {
  play(() => {
    region = set_up_region()
    first = region.pat.open_tab("/propose")
    first.type("What should stores do?", "Labels")
    scenarios.move_clock(168h)
    wait(15s)
    second = region.pat.open_tab("/propose")
    second.type("What should stores do?", "Posters")
    if each(true, false) {
      first.reload()
      expect shown(first) == Shown { title: "Labels" }
    } else {
      for tab in [first, second] { tab.close() }
      scenarios.move_clock(168h)
      later = region.pat.open_tab("/propose")
      expect shown(later) == Shown { title: "Posters", week: "{this_week + 2}" }
    }
  })
}

test "a begun form stays through a new week, even if the device is too full to store it" {
  play(() => {
    tab = set_up_region().pat.open_tab("/propose")
    tab.set_storage_full(true)
    filled = fill_in(tab)
    scenarios.move_clock(168h)
    wait(15s)
    expect shown(tab) == filled
  })
}

test "a form comes back by the start that an older version kept for it" {
  play(() => {
    region = set_up_region()
    tab = region.pat.open_tab("/propose")
    filled = fill_in(tab)
    tab.store(:local, "starts of drafts", none)
    start = json.fill(`{"week": ?, "store_ids": [?, ?]}`, this_week + 1, region.corner, region.mall)
    tab.store(:local, "start of new", start)
    tab.close()
    add_store(region, "Quay")
    later = region.pat.open_tab("/propose")
    expect shown(later) == filled and not later.is_checked("Quay")
    later.click("Discard")
    expect shown(later) == Shown {} and later.is_checked("Quay")
  })
}

test "a form that's reloaded while its answer is lost is sent once, and then starts afresh" {
  play(() => {
    region = set_up_region()
    tab = region.pat.open_tab("/propose")
    _ = fill_in(tab)
    tab.set_network(:lost_reply(50), only: "/_calls/proposals/propose")
    tab.click("Send for a decision")
    tab.reload()
    tab.set_network(:ok)
    wait(1m)
    expect shown(tab) == Shown {} and region.pat.send(Server.board.every_job(true)).size == 3
  })
}

// Pat leaves a form on March 30, in a session that began on March 1.
fn leave_form_on_march_30(region: Region) -> BrowserTab {
  scenarios.move_clock(scenarios.day * 29)
  tab = region.pat.open_tab("/propose", browser: "office")
  tab.type("What should stores do?", "Change labels")
  tab.type("Instructions for stores", "Start at the door.")
  tab.type("Fixed minutes", "20")
  tab.type("Minutes per aisle", "5")
  tab.type("Which week?", "Apr 12 – Apr 18 · In 2 weeks")
  tab.click("Corner")
  tab
}

const blank_on_april_1 = Shown { week: "{this_week + 5}" }

test "a proposal outlasts its author's session" {
  play(() => {
    region = set_up_region()
    first = leave_form_on_march_30(region)
    left = shown(first)
    first.close()
    scenarios.move_clock(scenarios.day * 2)
    tab = test_tabs.open_tab("/propose", browser: "office")
    sign_in_by_form(tab, "pat", "a-password")
    expect shown(tab) == left and tab.is_visible("2 h in all")

    tab.click("Send for a decision")
    pat = signed_in("pat")
    expect pat.send(Server.board.every_job(true)).map(it => proposal(pat, it.id).terms) == [
      Terms {
        ..region.terms("Change labels", 20, 5),
        instructions: "Start at the door.",
        week: this_week + 6,
        store_ids: [region.mall],
      },
    ]
    tab.visit("/propose")
    expect shown(tab) == blank_on_april_1
  })
}

test "an edit outlasts a change of password on another device" {
  play(() => {
    region = set_up_region()
    id = propose_job(region.pat, region.terms("Signs", 10, 1))
    first = region.pat.open_tab("/jobs/{id}/edit", browser: "office")
    first.type("Fixed minutes", "25")
    first.close()
    signed_in("pat").send(Server.account.change_password("a-password", "another-password"))
    tab = test_tabs.open_tab("/jobs/{id}/edit", browser: "office")
    sign_in_by_form(tab, "pat", "another-password")
    expect tab.value("Fixed minutes") == "25" and proposal(region.rita, id).terms.effort.fixed == 10
    tab.click("Save")
    expect proposal(region.rita, id).terms.effort.fixed == 25
  })
}

test "a proposal is erased by signing out, or by another's sign-in once its session has ended" {
  set_time_limit(2m)
  play(() => {
    first = leave_form_on_march_30(set_up_region())
    signs_out = each(true, false)
    if signs_out { sign_out(first) }
    first.close()
    scenarios.move_clock(scenarios.day * 2)
    tab = test_tabs.open_tab("/propose", browser: "office")
    expect not tab.screen().contains("labels") and not tab.screen().contains("door")
    if not signs_out {
      sign_in_by_form(tab, "sam", "a-password")
      expect shown(tab) == blank_on_april_1
      sign_out(tab)
    }

    sign_in_by_form(tab, "pat", "a-password")
    tab.visit("/propose")
    expect shown(tab) == blank_on_april_1 and not tab.screen().contains("labels")
  })
}

test "a proposal is erased when someone else joins on that device, even with no place yet" {
  set_time_limit(2m)
  play(() => {
    first = set_up_region().pat.open_tab("/propose", browser: "office")
    first.type("What should stores do?", "Labels")
    first.close()
    scenarios.move_clock(scenarios.day * 31)
    nias = test_tabs.open_tab("/", browser: "office")
    join_by_form(nias, "nia")
    expect scenarios.becomes_true(15s, () => nias.is_visible("You're nearly in"))
    nias.close()

    scenarios.move_clock(scenarios.day * 31)
    tab = test_tabs.open_tab("/propose", browser: "office")
    sign_in_by_form(tab, "pat", "a-password")
    expect shown(tab) == Shown { week: "{this_week + 9}" } and not tab.screen().contains("Labels")
  })
}

test "an edit is saved as it was left, and isn't brought back after that" {
  play(() => {
    region = set_up_region()
    id = propose_job(region.pat, region.terms("Signs", 10, 1))
    tab = region.pat.open_tab("/jobs/{id}/edit")
    tab.type("Fixed minutes", "20")
    tab.click("Corner")
    tab.reload()
    expect tab.is_visible("You typed this earlier, and it hasn't been saved.")
    tab.click("Save")
    expect proposal(region.pat, id).terms
      == Terms { ..region.terms("Signs", 20, 1), store_ids: [region.mall] }
    tab.click("Edit")
    expect not tab.is_visible("You typed this earlier, and it hasn't been saved.")
  })
}

// ## Any form, left at any point

type Form = new | again | edited

type Step =
  | title(is_blank: Bool)
  | instructions
  | minutes(is_fixed: Bool, is_readable: Bool)
  | week
  | repeat
  | toggle(is_corner: Bool)
  | tick_all(Bool)
  | reload
  | leave_and_come_back

// Returns the address of a form of this kind.
fn address_of(region: Region, form: Form) -> Text {
  id = propose_job(region.pat, Terms {
    ..region.terms("Signs", 10, 1),
    instructions: "By the tills.",
  })

  if form is not :edited { region.rita.send(region.releasing(id, [region.mall])) }
  match form {
    :new => "/propose"
    :again => "/jobs/{id}/again"
    :edited => "/jobs/{id}/edit"
  }
}

fn take_step(tab: BrowserTab, form: Form, step: Step) {
  match step {
    :title(is_blank) => tab.type("What should stores do?", if is_blank { "" } else { "Labels" })
    :instructions => tab.type("Instructions for stores", "First line\nSecond line")
    :minutes(is_fixed, is_readable) => tab.type(
      if is_fixed { "Fixed minutes" } else { "Minutes per aisle" },
      if is_readable { "7" } else { "2.5" },
    )
    :week => tab.type("Which week?", "Mar 22 – Mar 28 · In 3 weeks")
    :repeat => if form is not :edited { tab.type("Repeat", "2 weeks running") }
    :toggle(is_corner) => tab.click(if is_corner { "Corner" } else { "Mall" })
    :tick_all(is_on) => tab.click(if is_on { "Tick all" } else { "Untick all" })
    :reload => tab.reload()
    :leave_and_come_back => {
      tab.click(css("nav a", text: "Stores"))
      tab.back()
    }
  }
}

test "every form is as it was left, until it's cancelled" (form: Form, steps: [Step; 8]) {
  set_time_limit(5m)
  play(() => {
    region = set_up_region()
    address = address_of(region, form)
    tab = region.pat.open_tab(address)
    fresh = shown(tab)
    for step in steps {
      was = shown(tab)
      take_step(tab, form, step)
      if step is :reload | :leave_and_come_back { expect shown(tab) == was }
    }

    tab.click("Cancel")
    tab.visit(address)
    expect shown(tab) == fresh
  })
}

// ## Several forms at once

// What a form would propose.
data Asked { week: Text, stores: List<Text> }

fn asked(tab: BrowserTab, store_names: [Text]) -> Asked {
  Asked { week: tab.value("Which week?"), stores: store_names.filter(it => tab.is_checked(it)) }
}

type TabStep = begin | reload | leave_and_come_back | reopen | continue_another | cancel | send

// These steps mostly begin forms, so that there are several.
const tab_steps: List<TabStep> = TabStep.all + [:begin, :begin, :reload]

test "in any tab, a fresh form starts afresh and a begun one is as it was left" {
  set_time_limit(10m)
  seed = u64(each(60..72))
  play(() => {
    var rng = random.new(seed)
    region = set_up_region()
    form: Form = if rng.below(3) == 0 { :again } else { :new }
    address = address_of(region, form)
    var tabs = List.filled_by(3, _ => region.pat.open_tab(address))
    fresh_title = tabs[0].value("What should stores do?")
    var store_names: List<Text> = ["Corner", "Mall"]
    var weeks_gone = 0, begun = Map<Text, Asked>()
    for turn in 0..16 {
      if turn % 5 == 2 {
        store_names.push("Store {turn}")
        add_store(region, "Store {turn}")
        scenarios.move_clock(168h)
        weeks_gone += 1
        wait(15s)
      }

      fresh = if form is :new {
        Asked { week: "{this_week + weeks_gone + 1}", stores: store_names }
      } else {
        Asked { week: "{this_week + max(weeks_gone, 1)}", stores: ["Corner", "Mall"] }
      }

      (at, step) = (rng.below(tabs.size), tab_steps[rng.below(tab_steps.size)])
      tab = copy tabs[at]
      title = tab.value("What should stores do?")
      match step {
        :begin => if title == fresh_title {
          tab.type("What should stores do?", "Job {turn}.")
          tab.type("Fixed minutes", "5")
          begun["Job {turn}."] = fresh
        }
        :reload | :leave_and_come_back => {
          // A form that no tab has may come back in this one's place, which is then listed.
          titles = tabs.map(it => it.value("What should stores do?"))
          are_all_open = begun.all((unsent, _) => titles.has(unsent))
          take_step(tab, form, if step is :reload { :reload } else { :leave_and_come_back })
          if title != fresh_title and are_all_open {
            expect tab.value("What should stores do?") == title
          }
        }
        :reopen => {
          tab.close()
          tabs[at] = region.pat.open_tab(address)
        }
        :continue_another => if tab.count("Continue here") == 1 { tab.click("Continue here") }
        :cancel | :send => if begun.get(title) is some(left) {
          is_over = left.week < "{this_week + weeks_gone}"
          tab.click(if step is :cancel or is_over { "Cancel" } else { "Send for a decision" })
          _ = begun.swap_remove(title)
          tab.visit(address)
        }
      }

      for open in tabs {
        showing = open.value("What should stores do?")
        expected = if showing == fresh_title { some(fresh) } else { begun.get(showing) }
        expect (turn, step, some(asked(open, store_names))) == (turn, step, expected)
        screen = open.screen()
        for unsent, _ in begun { expect screen.contains(unsent) }
      }
    }
  })
}

// ## Any end to a session

type Ending = runs_out | password_changed | signs_out
type TabFate = closed | reloaded | left_open

test "however a session ends, only a sign-out or another's sign-in erases a begun form" {
  set_time_limit(10m)
  (form, ending, fate) = (each(Form.all), each(Ending.all), each(TabFate.all))
  is_sam_next = each(false, true)
  play(() => {
    region = set_up_region()
    address = address_of(region, form)
    var tab = region.pat.open_tab(address, browser: "office")
    tab.type("What should stores do?", "Labels")
    tab.click("Corner")
    left = shown(tab)
    if fate is :closed { tab.close() }

    var password = "a-password"
    match ending {
      :runs_out => scenarios.move_clock(scenarios.day * 31)
      :password_changed => {
        password = "another-password"
        signed_in("pat").send(Server.account.change_password("a-password", password))
      }
      :signs_out => sign_out(test_tabs.open_tab("/stores", browser: "office"))
    }

    match fate {
      :closed => tab = test_tabs.open_tab(address, browser: "office")
      :reloaded => tab.reload()
      :left_open => expect scenarios.becomes_true(1m, () => tab.is_visible("Sign in"))
    }

    expect not tab.screen().contains("Labels")

    // Sam is refused Pat's job, and never signs out.
    if is_sam_next {
      sign_in_by_form(tab, "sam", "a-password")
      expect not tab.screen().contains("Labels")
      scenarios.move_clock(scenarios.day * 31)
      tab.reload()
    }

    sign_in_by_form(tab, "pat", password)
    if tab.address() != address { tab.visit(address) }
    if is_sam_next or ending is :signs_out {
      expect not tab.screen().contains("Labels") and tab.is_checked("Corner")
      expect tab.stored_keys(:unsent).is_empty()
    } else {
      expect shown(tab) == left
    }
  })
}
