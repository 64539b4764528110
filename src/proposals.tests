import server/scenarios { kill, start }
import ./main { play }
import ./region { proposal, propose_job, set_up_region, this_week }

with scenarios

test "a department proposes a job, edits it and withdraws it" {
  play(() => {
    region = set_up_region()
    (pat, labels) = (region.pat, region.terms("Labels", 10, 5))
    id = propose_job(pat, labels)
    shorter = region.terms("Labels", 10, 2)
    _ = pat.send(Server.proposals.revise(id, Edit.of(labels, shorter)))
    expect proposal(region.rita, id) == Proposal { id, terms: shorter, status: :proposed }

    pat.send(Server.proposals.withdraw(Seen.of(proposal(pat, id))))
    expect proposal(pat, id).status is :withdrawn
    expect pat.send(Server.proposals.revise(id, Edit.of(shorter, labels))) fails e
      and e.message == "This job has been withdrawn by its department."
  })
}

test "a proposal that makes no sense is refused, with the reason" {
  play(() => {
    region = set_up_region()
    good = region.terms("Labels", 10, 5)
    id = propose_job(region.pat, good)
    mistakes: List<(Terms, Text)> = [
      (region.terms("Free", 0, 0), "Every job takes some time"),
      (Terms { ..good, week: this_week - 1 }, "That week is over"),
      (Terms { ..good, week: this_week + 53 }, "within the next year"),
      (Terms { ..good, week: 400_000 }, "within the next year"),
      (Terms { ..good, store_ids: [region.mall, region.mall] }, "each store only once"),
      (Terms { ..good, store_ids: ["nowhere"] }, "We can't find that store"),
    ]

    for (bad, reason) in mistakes {
      expect region.pat.send(Server.proposals.propose(bad, 2)) fails e
        and e.message.contains(reason)
      expect region.pat.send(Server.proposals.revise(id, Edit.of(good, bad))) fails e
        and e.message.contains(reason)
    }
  })
}

test "only its own department edits or withdraws a job, and only a department proposes" {
  play(() => {
    region = set_up_region()
    labels = region.terms("Labels", 10, 5)
    id = propose_job(region.pat, labels)
    revising = Server.proposals.revise(id, Edit.of(labels, region.terms("Mine", 1, 1)))
    withdrawing = Server.proposals.withdraw(Seen.of(proposal(region.pat, id)))

    expect proposal(region.sam, id) fails e and e.kind is :not_found
    expect region.sam.send(revising) fails e and e.kind is :not_found
    expect region.sam.send(withdrawing) fails e and e.kind is :not_found
    for other in [region.rita, region.cora] {
      expect other.send(revising) fails e and e.kind is :forbidden
      expect other.send(withdrawing) fails e and e.kind is :forbidden
      expect propose_job(other, labels) fails e and e.kind is :forbidden
    }
  })
}

test "a job is proposed once, even if it's sent again after a restart" {
  play(() => {
    region = set_up_region()
    same_call = region.pat.with_header("idempotency-key", "k1")
    id = propose_job(same_call, region.terms("Labels", 10, 5))
    kill()
    start([])
    expect propose_job(same_call, region.terms("Labels", 10, 5)) == id
  })
}
