# What Head Office Asks

A task gate for a grocery chain. It turns each head office request into each store's own hours, so that small stores aren't swamped.

- **Departments** propose jobs, as fixed minutes plus minutes per aisle. As they type, they see which stores a job would overload, and which departments already use those stores' time.
- **The regional manager** records each store's aisles and spare hours, and releases or defers each proposal. They can move a deferred job back, leave stores out of a release, give one week different hours, and take a job back from a store. Outstanding lists each job that a store has missed, and they catch that store up in a week with room, or excuse it.
- **Store managers** see only the jobs released to their own store, and tick them off.

This week's board tells departments and the regional manager how far behind each store is, and a store's figure opens to show what makes it up.

NOTES.md has the rules, and the questions that the brief left open.

## Starting it
The tests and `stet run --watch` need Node 22.15 or later, and the tests of what fits on a tablet or a phone, and of erasing unsent proposals, need Chromium.

    ADMIN_EMAIL=you@example.com ADMIN_PASSWORD=choose-a-password stet run --watch

Open http://127.0.0.1:8081 and sign in with those details, as the regional manager. Add stores and departments, and then invite people. `stet run` prints the mail that it would send, with each invitation's link. The server also starts with no settings, but then has no regional manager.

    stet prove --thorough
    stet test --thorough --scripts

## What's proved
These are all about the server. NOTES.md explains *outstanding* and *leftover*. A *record* is the entry that a missed job leaves in its week when it's caught up in a later one.

**For every change,** including any kind that's added later (src/rules.stet). The server also checks these before it saves.

- No store's week is ever saved with more work than spare time, counted by that store's own aisles.
- A store only gets a job that is released and was proposed for it, with that job's minutes, and not before that job's week. No week has the same job twice.
- There's never more than one week in which a store can tick a job. When a missed job is caught up, the week that was missed keeps a record, which can never be ticked.
- Only the regional manager catches a store up, excuses it or undoes an excuse, and never for a job that's ticked off or still to do. While a store is excused from a job, it can't be given it or tick it.
- A change to a store's aisles or usual hours reaches all its weeks that aren't over. A week with hours of its own takes only the aisles.
- Only the regional manager changes the jobs or the hours in a store's week.
- Once a week is over, the jobs, aisles and hours that were saved for it never change, and changing the time zone doesn't reopen it. Its jobs can still be ticked, unticked, caught up or excused.
- Only the regional manager releases or defers a job, records stores and departments, or puts someone in one.
- Only a job's own department proposes, edits or withdraws it. The regional manager can change only its week.
- The regional manager never moves a job to before the week that its department last asked for. For a job that an older version deferred without saving that week, the limit is only tested.
- A released job's wording, minutes, week and requested stores never change.
- Only a store's own manager ticks or unticks its jobs, and only a job on its list is ever ticked. A job that is ticked off isn't taken back.

**For particular actions** (src/gate_spec.stet, src/excuses.stet, src/stores.stet, src/plan.stet, src/calendar.stet and src/checklist.stet).

- A store *can take* a job in a week if the job was proposed for it, it has room by its own aisles, and that week has no record of the job. It mustn't have done the job, be excused from it, or have it still to do.
- A release is accepted exactly when the regional manager asks, the job is as they saw it and isn't withdrawn, its week isn't over, and each chosen store is chosen once and can take it. Then each has the job, and no other store's week changes.
- A catch-up is accepted exactly when the regional manager asks, the job is released, and each chosen store is chosen once and can take it in the week picked. That week can't be over, before the job's own, or more than 52 ahead. Then each store can tick the job there, and no other week changes.
- An excuse covers just the chosen stores, and only if they're all outstanding. Neither it nor its undoing changes the jobs, hours or records in any week.
- Deferring a job, or moving it back, puts just that job in the chosen week, and gives it to no store. It's then proposed if that's the week that was asked for, and otherwise deferred.
- Taking a job back removes just that job, from just that week of that store.
- Changing a store, or one week's hours, never adds or drops a job. A week keeps hours of its own through a release, a catch-up, a taking back and a change to its store.
- The hours that a week is said to need are the fewest quarter hours that its work fits in. There's no figure only if that's over 1,000 hours. Putting it in a refusal is only tested.
- Saving a time zone leaves the present week open, unless the request names that very week as one that may end. That the page only does so once the regional manager has confirmed it is only tested.
- A store's manager can tick or untick exactly those jobs on their list that aren't records or excused, and that changes no other tick.

**For what people are sent.** These say who may get an answer, and what's true of it. That everyone who should get one does is only tested.

- A job's own page goes only to its department and the regional manager. The board, the list of jobs and Outstanding list it for nobody else.
- No other department can read a job's title or instructions. A store manager can read only their own store's weeks, and the titles and instructions of the jobs in those. The compiler checks that only src/access.stet, the rules and the index of jobs by week can open a saved job or week.
- A store's checklist goes only to its own manager and the regional manager. It lists exactly that week's jobs, each with its title, its minutes at that store, whether it can be ticked, and whether it's done. A record is never shown as done.
- A store's Behind figure is the same whoever asks, and equals the minutes of the unticked leftovers on its own list. Its lines add up to it, and link only to jobs that the reader may see. Only this week's board has the figures. That every store has one, and each line's title, department, week and own minutes, are only tested.
- A store is just one of to do, done, outstanding or excused on a job, and the server works out the right one (src/standing.stet). Showing and counting those is only tested.

### Where the proofs stop
- They say nothing of a call that panics, which saves nothing. They trust Stet's database to undo a refused change, and its accounts to say who is calling.
- They trust the server's clock and the time zones' data. If the clock is set back past a Monday's midnight, that week is open again. It lacks any change that was made to its store while it was over, so it may really be overloaded.
- Less is proved to be private than NOTES.md keeps private. It's only tested that a department isn't sent the minutes of another's jobs one by one. The same goes for who is sent a store's details, ticks, catch-ups and excuses, or a job's department, its week and whether it's released.
- They don't cover data that another version saved. That's checked when this one first starts. It won't start on an overloaded week, a job that a store shouldn't have or has twice other than as a record, or a tick for a job that isn't on its store's list (src/validity.stet).

## What's only tested
Everything else, including:
- All of the page, and accounts, including who can make someone a regional manager.
- That an unsent proposal is kept, and is erased by a sign-out or another's sign-in. src/kept_form.tests tries each form through each end to a session, and several forms in several tabs.
- That People says "Not sent" when an invitation's mail has been given up. src/deliveries.tests compares that with a model.
- That the tables fit from 360 to 1,280 px, which src/narrow_screens.tests measures with the longest names.
- That a leaver's invitations end. A change is also refused if it leaves an invitation whose recorded sender is disabled or isn't a regional manager. That's checked on every change by a regional manager, and isn't proved.
- That a valid proposal, edit, withdrawal, deferral, move back, taking back, excuse, undoing or change of hours or zone is accepted, and that a proposal or a store is saved as it was typed.
- What an overload's refusal suggests. src/ways_out.tests follows each suggestion, and expects it to clear the week.
- That a withdrawn job stays withdrawn, and which saves count as an edit.
- That the board and the list of jobs leave no job out. The board's other figures and those on a job's page, each store's load, and which jobs are listed as left over from earlier weeks.
- The order of a Behind figure's lines, and that a department gets just one line for each other department and week.
- Which rows Outstanding has, with their order, reasons, minutes and first room, and its count. The count takes a short cut, which the region's model checks after every step.
- What a job's history says, and the week that a record is shown to have moved to.
- That names aren't shared, and that no zone's clock change reopens a week, up to 2040.
- That no count or refusal gives a secret away. src/access.tests looks for such leaks through every route, and for a request that panics.

src/region_model.tests compares the server with a plain model of two stores over several weeks, with edits, deferrals, ticks, catch-ups, excuses, changes of zone and restarts. src/gate_model.tests does that for one store's week, including one that the clock has reopened, src/invitations.tests does it for invitations, and src/preview.tests compares a proposal's preview with the releases that follow. Other tests read back the screens' figures, lose replies, crash the server during a release, and race changes against each other, in about ten orders each.

## Finding your way
- src/ is the server. Start with state.stet, job.stet, plan.stet and follow_up.stet for the data, rules.stet and access.stet for the rules, gate.stet for releasing and catching up, standing.stet for how a store stands on a job, behind.stet for how far behind it is, and deliveries.stet for what became of an invitation's mail.
- site/ is the page, which starts in site/src/app.stet. share/ has the arithmetic of weeks and minutes, which both sides use.
- The page uses Stet's look, data tables, dialogs, drafts, menus, toasts and tooltips. It leaves out MultiSelect, because a store is chosen beside its load, in a table, and the combobox, because a plain select is enough for a week or a place of work. Weeks have arrows and not tabs, since they have no end. A Behind figure opens in a dialog, with a plain list like a store's own, since there's nothing in it to sort or filter.
- site/src/unsent.stet erases unsent proposals by the names that Stet stores them under, since Stet's own setting would also erase them when a session ends. Check those names after upgrading Stet.
- Regional managers can move or disable each other. Nobody sets another's password: invitations and forgotten passwords go by mail.

## Putting it online
Stet's pages are experimental, and `stet doc KNOWN.pages` lists their known bugs.

For a hosting service, run `stet release --verify --target x86_64-linux-gnu` and then `stet deploy docker`, which adds a Dockerfile and out/backup. Ship everything in out/, and give it these settings. `stet doc DEPLOY BACKUPS` has the rest.
- HOST=0.0.0.0 serves other machines, and PORT is 8080 by default. HOSTS lists the names that people call it by, separated by commas, such as notes.example.com or a router's nas.lan or nas.fritz.box. The server refuses any other, apart from an address or a local name such as localhost.
- STET_BEHIND_PROXY=https says that a proxy in front of it handles TLS. With no proxy, as on a local network, set it to `none`. Passwords and cookies then travel unencrypted.
- DATA is the folder that it saves in, which has to be on a disk that lasts. After the first start, set DATA_THERE=1, so that it won't start empty if that disk is missing. Back it up with `out/backup --from FOLDER --to NEW_FOLDER`, and never with cp.
- ADMIN_EMAIL and ADMIN_PASSWORD add a regional manager. Use an address that's yours, since its mail can reset the password. If no regional manager can sign in, a new address adds another.
- SMTP is the mail relay's HOST:PORT, and SMTP_LOGIN is user:password@HOST if it needs a login. MAIL_FROM is the sender's address, and SITE_URL is where a mail's links lead. Nobody can join or be invited without them. To print mail instead, on your own machine, set SMTP=log.

People shows an invitation as "Not sent" if the relay refuses its mail, or hasn't taken it within three days. Mail that the relay accepts counts as sent, even if it bounces later, so look for bounces at MAIL_FROM. An invitation that an older version gave up more than 30 days before the upgrade left no trace, and stays "Invited".
