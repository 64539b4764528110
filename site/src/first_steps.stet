// What the regional manager sees in place of the board, until there's a store to put on it.

pub view FirstSteps() {
  <hgroup>
    <h1>"Set up your region"</h1>
    <p>"Then head office can propose jobs, and you decide which reach the stores."</p>
  </hgroup>
  <div class="columns">
    <Step title="1. Add your stores" to="stores">
      "Record each one's aisles, and the hours that it can spare in a week."
    </Step>
    <Step title="2. Add departments" to="departments">
      "These are the head office teams that ask stores for work."
    </Step>
    <Step title="3. Invite people" to="people">
      "Put each person in a department, or in charge of a store."
    </Step>
  </div>
}

view Step(title: Str, to: Str, children: view()) {
  <div class="card stack">
    <h2><a href="/{to}">{title}</a></h2>
    <p class="muted">children()</p>
  </div>
}
