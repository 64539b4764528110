import test_tabs { css }
import server/scenarios { kill, start }
import ./main { play }
import ./region { Region, proposal, propose_job, set_up_region, this_week }
import ./board

with scenarios

test "a department proposes a job, edits it and withdraws it" {
  play(() => {
    region = set_up_region()
    (pat, labels) = (region.pat, region.terms("Labels", 10, 5))
    id = propose_job(pat, labels)
    shorter = region.terms("Labels", 10, 2)
    _ = pat.send(Server.proposals.revise(id, Edit.of(labels, shorter)))
    expect proposal(region.rita, id) == Proposal { id, terms: shorter, status: :proposed }

    pat.send(Server.proposals.withdraw(Seen.of(proposal(pat, id))))
    expect proposal(pat, id).status is :withdrawn
    expect pat.send(Server.proposals.revise(id, Edit.of(shorter, labels))) fails e
      and e.message == "This job has been withdrawn by its department."
  })
}

test "a proposal that makes no sense is refused, with the reason" {
  play(() => {
    region = set_up_region()
    good = region.terms("Labels", 10, 5)
    id = propose_job(region.pat, good)
    mistakes: List<(Terms, Text)> = [
      (region.terms("Free", 0, 0), "Every job takes some time"),
      (Terms { ..good, week: this_week - 1 }, "That week is over"),
      (Terms { ..good, week: this_week + 53 }, "within the next year"),
      (Terms { ..good, week: 400_000 }, "within the next year"),
      (Terms { ..good, store_ids: [region.mall, region.mall] }, "each store only once"),
      (Terms { ..good, store_ids: ["nowhere"] }, "We can't find that store"),
    ]

    for (bad, reason) in mistakes {
      expect region.pat.send(Server.proposals.propose(NewJob { terms: bad, week_count: 2 })) fails e
        and e.message.contains(reason)
      expect region.pat.send(Server.proposals.revise(id, Edit.of(good, bad))) fails e
        and e.message.contains(reason)
    }
  })
}

test "only its own department edits or withdraws a job, and only a department proposes" {
  play(() => {
    region = set_up_region()
    labels = region.terms("Labels", 10, 5)
    id = propose_job(region.pat, labels)
    revising = Server.proposals.revise(id, Edit.of(labels, region.terms("Mine", 1, 1)))
    withdrawing = Server.proposals.withdraw(Seen.of(proposal(region.pat, id)))

    expect proposal(region.sam, id) fails e and e.kind is :not_found
    expect region.sam.send(revising) fails e and e.kind is :not_found
    expect region.sam.send(withdrawing) fails e and e.kind is :not_found
    for other in [region.rita, region.cora] {
      expect other.send(revising) fails e and e.kind is :forbidden
      expect other.send(withdrawing) fails e and e.kind is :forbidden
      expect propose_job(other, labels) fails e and e.kind is :forbidden
    }
  })
}

type Choice = corner | mall | corner_and_mall | mall_and_corner
type Field = title | instructions | week | effort

fn terms_for(region: Region, choice: Choice) -> Terms {
  store_ids: List<Text> = match choice {
    :corner => [region.corner]
    :mall => [region.mall]
    :corner_and_mall => [region.corner, region.mall]
    :mall_and_corner => [region.mall, region.corner]
  }

  Terms { ..region.terms("Labels", 10, 5), store_ids }
}

test "a save undoes a deferral if it asks for something different, and otherwise changes nothing" {
  play(() => {
    region = set_up_region()
    (first, second) = (each(Choice.all), each(Choice.all))
    changed: Field? = each(none, :title, :instructions, :week, :effort)
    id = propose_job(region.pat, terms_for(region, first))
    region.rita.send(region.deferring(id, this_week + 1))
    deferred = proposal(region.pat, id)

    var typed = Terms { ..terms_for(region, second), week: this_week + 1 }
    match changed {
      some(:title) => typed.title = "Signs"
      some(:instructions) => typed.instructions = "Top shelves first"
      some(:week) => typed.week = this_week + 2
      some(:effort) => typed.effort.per_aisle = 4
      none => {}
    }

    saved = region.pat.send(Server.proposals.revise(id, Edit.of(deferred.terms, typed)))
    same_stores = first == second or [first, second].all(it => it is not :corner | :mall)
    expected = if same_stores and changed is none {
      deferred
    } else {
      Proposal { id, terms: typed, status: :proposed }
    }

    expect proposal(region.pat, id) == expected and saved == expected.terms
  })
}

test "a job is proposed once, even if it's sent again after a restart" {
  play(() => {
    region = set_up_region()
    same_call = region.pat.with_header("idempotency-key", "k1")
    id = propose_job(same_call, region.terms("Labels", 10, 5))
    kill()
    start([])
    expect propose_job(same_call, region.terms("Labels", 10, 5)) == id
  })
}

// ## Through the page

test "a department sees what a job would cost each store as they type it" with test_tabs {
  play(() => {
    region = set_up_region()
    _ = region.release_labels()
    tab = region.sam.open_tab("/propose")
    tab.type("What should stores do?", "Check exits")
    tab.type("Fixed minutes", "50")
    tab.type("Minutes per aisle", "3")
    expect tab.texts(css(".cost")) == ["1 h 2 min", "1 h 50 min"]
      and tab.is_visible("2 h 52 min in all")
    expect tab.texts(css(".outcome")) == ["58 min left", "8 h 10 min left"]

    tab.type("Which week?", "Mar 1 – Mar 7 · This week")
    expect tab.texts(css(".outcome")) == ["2 min over", "4 h 30 min left"]
    tab.click("Untick all")
    tab.click("Send for a decision")
    expect tab.screen().contains("Choose at least one store.")

    tab.click("Mall")
    expect tab.is_visible("1 h 50 min in all")
    tab.click("Send for a decision")
    id = tab.address().strip_prefix("/jobs/") else never
    expect proposal(region.rita, id).terms
      == Terms { ..region.terms("Check exits", 50, 3), store_ids: [region.mall] }
  })
}

test "a department trims a deferred job until it fits, and then withdraws it" with test_tabs {
  play(() => {
    region = set_up_region()
    id = propose_job(region.pat, region.terms("Labels", 100, 10))
    region.rita.send(region.deferring(id, this_week + 1))
    tab = region.pat.open_tab("/jobs/{id}")
    tab.click("Edit")
    tab.type("Fixed minutes", "80")
    tab.click("Save")
    expect tab.is_visible("Proposed") and tab.is_visible("All 2 chosen stores have time for this.")
    expect tab.texts(css(".outcome"))[0] == "0 min left"

    tab.click("Withdraw…")
    tab.click("Withdraw")
    expect tab.is_visible("Withdrawn") and not tab.is_visible("Edit")
  })
}

test "unticking a store and ticking it again isn't an edit, so a deferral stands" with test_tabs {
  play(() => {
    region = set_up_region()
    id = propose_job(region.pat, region.terms("Labels", 20, 10))
    region.rita.send(region.deferring(id, this_week + 1))
    tab = region.pat.open_tab("/jobs/{id}/edit")
    tab.click("Corner")
    tab.click("Corner")
    tab.click("Save")
    expect tab.is_visible("Deferred") and tab.count(css(".history li")) == 2
  })
}

test "an edit that was begun before a release is refused" with test_tabs {
  play(() => {
    region = set_up_region()
    id = propose_job(region.pat, region.terms("Labels", 20, 10))
    tab = region.pat.open_tab("/jobs/{id}/edit")
    tab.type("Fixed minutes", "500")
    region.rita.send(region.releasing(id, [region.corner]))
    tab.click("Save")
    expect tab.is_visible("This job has been released, so it can no longer be changed.")
    expect proposal(region.pat, id).terms.effort.fixed == 20
  })
}

test "a job is proposed again, a week later, for all its stores" with test_tabs {
  play(() => {
    region = set_up_region()
    labels = region.terms("Labels", 20, 10)
    first_id = propose_job(region.pat, labels)
    region.rita.send(region.releasing(first_id, [region.mall]))
    tab = region.pat.open_tab("/jobs/{first_id}")
    tab.click("Propose again")
    tab.click("Send for a decision")
    id = tab.address().strip_prefix("/jobs/") else never
    expect proposal(region.pat, id).terms == Terms { ..labels, week: this_week + 1 }
  })
}

test "a job that repeats is proposed once for each week, or not at all" with test_tabs {
  play(() => {
    region = set_up_region()
    last_week = Terms { ..region.terms("Too far", 5, 0), week: this_week + 52 }
    expect region.pat.send(Server.proposals.propose(NewJob {
      terms: last_week,
      week_count: 2,
    })) fails e and e.message.contains("within the next year")

    tab = region.pat.open_tab("/propose")
    tab.type("What should stores do?", "Labels")
    tab.type("Minutes per aisle", "3")
    tab.type("Repeat", "3 weeks running")
    tab.click("Send for a decision")
    expect region.pat.send(Server.board.every_job(true)).map(it => it.week - this_week) == [1, 2, 3]
  })
}
