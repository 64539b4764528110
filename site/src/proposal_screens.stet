// Where a department writes a proposal: a new one, a repeat of an earlier job, or an edit.
import editing { Draft }
import router
import ../../share/weeks { Week, WeekCount, horizon }
import ../../share/workload { Effort }
import ../../src/account
import ../../src/job { Terms }
import ../../src/jobs
import ../../src/proposals
import ../../src/stores
import ./layout { Shell }
import ./terms_fields { TermsFields }

view ProposeScreen() at "/propose" in Shell {
  live me = await Server.account.me()
  live listed = await Server.stores.list()

  <title>"Propose a job"</title>
  <hgroup>
    <h1>"Propose a job"</h1>
    <p>"Stores won't see it until the regional manager releases it."</p>
  </hgroup>
  if @listed.is_empty() {
    <p class="empty">"The regional manager hasn't added any stores yet."</p>
  } else {
    <ProposalForm
      this_week={@me.this_week}
      week={@me.this_week + 1}
      store_ids={@listed.map(it => it.id)}
    />
  }
}

view ProposeAgainScreen(id: Text, left_out: Bool = false) at "/jobs/{id}/again" in Shell {
  live me = await Server.account.me()
  live sheet = await Server.jobs.sheet(id)
  live earlier = @sheet.proposal.terms
  live wanted = @sheet.impacts.filter(it => not (left_out and it.is_released))

  <title>"Propose it again"</title>
  <hgroup>
    <h1>"Propose it again"</h1>
    <p>"This makes a new proposal, and leaves the earlier job as it is."</p>
  </hgroup>
  <ProposalForm
    this_week={@me.this_week}
    week={(@earlier.week + 1).clamp(@me.this_week, @me.this_week + horizon)}
    store_ids={@wanted.map(it => it.load.store_id)}
    like={@earlier}
  />
}

view ProposalForm(this_week: Week, week: Week, store_ids: List<Text>, like: Terms? = none) {
  var draft = Draft<Terms>.blank().preset((edit new) => {
    if like is some(earlier) {
      new.set(earlier)
    } else {
      new.effort.set(Effort { fixed: 0, per_aisle: 0 })
    }

    new.week.set(week)
    new.store_ids.clear()
    for id in store_ids { new.store_ids.push(Draft.of(id)) }
  })

  var week_count: WeekCount = 1

  <form
    edits={edit @draft}
    key={1}
    on.submit={
      id = await Server.proposals.propose(form)
      router.push("/jobs/{id}")
    }
  >
    <TermsFields terms={edit @draft} this_week={this_week} week_count={@week_count}>
      <label>
        "Repeat"
        <select name="week_count" value={edit @week_count}>
          <option value="1">"Just that week"</option>
          for count in 2..=13 { <option value="{count}">"{count} weeks running"</option> }
        </select>
      </label>
    </TermsFields>
    <footer>
      <button class="primary">"Send for a decision"</button>
      <button type="button" on.click={router.push("/")}>"Cancel"</button>
    </footer>
  </form>
}

view EditScreen(id: Text) at "/jobs/{id}/edit" in Shell {
  live me = await Server.account.me()
  live proposal = await Server.proposals.one(id)
  var draft = Draft.of(@proposal.terms)

  <title>"Edit a proposal"</title>
  <h1>"Edit a proposal"</h1>
  if @proposal.status is :released | :withdrawn {
    <p class="alert warning">"This job has been {@proposal.status.name}, so it can't be edited."</p>
  }
  <form
    edits={edit @draft}
    key={id}
    on.submit={
      await Server.proposals.revise(id, form)
      router.push("/jobs/{id}")
    }
  >
    <TermsFields terms={edit @draft} this_week={@me.this_week}/>
    <footer>
      <button class="primary">"Save"</button>
      <button type="button" on.click={router.push("/jobs/{id}")}>"Cancel"</button>
    </footer>
  </form>
}
