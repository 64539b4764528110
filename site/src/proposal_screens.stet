// Where a department writes a proposal: a new one, a repeat of an earlier job, or an edit.
import drafts
import editing { Draft }
import router
import ../../share/weeks { Week, horizon }
import ../../share/workload { Effort }
import ../../src/account
import ../../src/job { Terms }
import ../../src/jobs
import ../../src/proposals { NewJob }
import ../../src/stores
import ./form_start { KeepFresh, Start, form_start }
import ./layout { Shell }
import ./terms_fields { TermsFields }

view ProposeScreen() at "/propose" in Shell {
  live me = await Server.account.me()
  live listed = await Server.stores.list()

  <title>"Propose a job"</title>
  <hgroup>
    <h1>"Propose a job"</h1>
    <p>"Stores won't see it until the regional manager releases it."</p>
  </hgroup>
  if @listed.is_empty() {
    <p class="empty">"The regional manager hasn't added any stores yet."</p>
  } else {
    <ProposalForm
      name="new"
      this_week={@me.this_week}
      suggested={Start { week: @me.this_week + 1, store_ids: @listed.map(it => it.id) }}
    />
  }
}

view ProposeAgainScreen(id: Text) at "/jobs/{id}/again" in Shell {
  live me = await Server.account.me()
  live sheet = await Server.jobs.sheet(id)
  live earlier = @sheet.proposal.terms

  <title>"Propose it again"</title>
  <hgroup>
    <h1>"Propose it again"</h1>
    <p>"This makes a new proposal, and leaves the earlier job as it is."</p>
  </hgroup>
  <ProposalForm
    name="copy of {id}"
    this_week={@me.this_week}
    suggested={Start {
      week: (@earlier.week + 1).clamp(@me.this_week, @me.this_week + horizon),
      store_ids: @earlier.store_ids,
    }}
    like={@earlier}
  />
}

// Stet keeps the form's drafts by its screen's path and `name`, so changing either would lose them.
view ProposalForm(name: Str, this_week: Week, suggested: Start, like: Terms? = none) {
  live starting = form_start(name, suggested)
  var draft = Draft<NewJob>.blank().preset((edit new) => {
    if like is some(earlier) {
      new.terms.set(earlier)
    } else {
      new.terms.effort.set(Effort { fixed: 0, per_aisle: 0 })
    }

    new.terms.week.set(@starting.start.week)
    new.terms.store_ids.clear()
    for id in @starting.start.store_ids { new.terms.store_ids.push(Draft.of(id)) }
  })

  <KeepFresh starting={@starting} terms={@draft.terms}>
    <form
      edits={edit @draft}
      key={1}
      on.submit={
        id = await Server.proposals.propose(form)
        router.push("/jobs/{id}")
      }
    >
      <drafts.Autosave name={name}/>
      <TermsFields
        terms={edit @draft.terms}
        this_week={this_week}
        week_count={@draft.week_count.value() else 1}
      >
        <label>
          "Repeat"
          <select value={edit @draft.week_count}>
            <option value="1">"Just that week"</option>
            for count in 2..=13 { <option value="{count}">"{count} weeks running"</option> }
          </select>
        </label>
      </TermsFields>
      <footer>
        <button class="primary">"Send for a decision"</button>
        <button
          type="button"
          on.click={
            form.reset()
            router.push("/")
          }
        >
          "Cancel"
        </button>
      </footer>
    </form>
  </KeepFresh>
}

view EditScreen(id: Text) at "/jobs/{id}/edit" in Shell {
  live me = await Server.account.me()
  live proposal = await Server.proposals.one(id)
  var draft = Draft.of(@proposal.terms)

  <title>"Edit a proposal"</title>
  <h1>"Edit a proposal"</h1>
  if @proposal.status is :released | :withdrawn {
    <p class="alert warning">"This job has been {@proposal.status.name}, so it can't be edited."</p>
  }
  <form
    edits={edit @draft}
    key={id}
    on.submit={
      await Server.proposals.revise(id, form)
      router.push("/jobs/{id}")
    }
  >
    <drafts.Autosave name="edit"/>
    <TermsFields terms={edit @draft} this_week={@me.this_week}/>
    <footer>
      <button class="primary">"Save"</button>
      <button
        type="button"
        on.click={
          form.reset()
          router.push("/jobs/{id}")
        }
      >
        "Cancel"
      </button>
    </footer>
  </form>
}
