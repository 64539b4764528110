# What Head Office Asks

This is a web app for a grocery chain whose head office sends jobs to its stores. It turns each job into each store's own hours, so that a small store isn't given more than it has time for.

A department proposes a job for a week, as fixed minutes plus minutes per aisle, and sees as it types which stores the job would overload. The regional manager, who records each store's aisles and spare hours, then releases the job to the stores that have room, or defers it. A store's manager sees only the jobs that were released to that store, and ticks them off.

A store that misses a job is *outstanding* on it, until the regional manager catches it up in a week with room, or excuses it. This week's board also says how far *behind* each store is. NOTES.md has the rules in full.

## A first job
This example follows one job from head office to a store. You need Stet and a browser.

1. Start the server from this folder, and wait for it to print `ready 8080`. It saves its data in data/, so begin without that folder.

       ADMIN_EMAIL=you@example.com ADMIN_PASSWORD=choose-a-password stet run

2. Open http://127.0.0.1:8080, and sign in with that address and password. You're the regional manager.
3. In **Stores**, press **Add a store**, and add Corner, with 4 aisles and 2 spare hours a week. Then add Mall, with 20 and 10.
4. In **Departments**, add Pricing.
5. In **People**, press **Invite someone**. Invite Pat, at pat@example.com, to "Department: Pricing", and then Max, at max@example.com, to "Store: Mall". No mail is sent, but the server prints each invitation's link.
6. Open Pat's link in a private window, so that you stay signed in in the first one. Set a password, press **Sign in with it**, and sign in as pat@example.com.
7. As Pat, press **Propose a job**. Call it "Change shelf labels", give it 100 fixed minutes and 10 per aisle, and choose this week. The form says "This would overload Corner.", which is 20 min over, while Mall has 5 h left. Press **Send for a decision**.
8. In the first window, go to **Week**, and open the job. It can't be released as it stands, so press **Leave out overloaded stores**, then **Release…**, and then **Release**. Only Mall gets it.
9. Open Max's link in the private window, and sign in as max@example.com in the same way. Mall's list has the job, at 5 h. Tick it off.
10. In the first window, the job is now 1 of 2 done. **Outstanding** lists Corner, which was left out.

## What's proved
`stet prove` shows that the following is true of the server for every input. Nothing is proved about the page.

**No store is overloaded.** A store's week is never saved with more work than spare time, counted by that store's own aisles. A store only gets a job that's released and was proposed for it, with that job's minutes, and not before that job's week. No week has a job twice, and there's never more than one week in which a store can tick it. A change to a store reaches all its weeks that aren't over, though a week with hours of its own takes only the aisles.

**Each person does only their own part.** Only a job's own department proposes, edits or withdraws it, and what it asks for never changes once it's released. Only the regional manager sets up the region, changes the jobs or hours in a store's week, releases or defers a job, or catches up or excuses a store. They can change nothing in a job but its week, and never to before the recorded week that its department asked for. Only a store's own manager ticks its jobs.

**The past stays as it was.** A week that's over keeps the jobs, aisles and hours that were saved for it, and no change of time zone reopens it. A missed job that's caught up leaves a record in its old week, which can't be ticked. A job that's ticked off is never taken back, caught up or excused, and a store that's excused can't be given the job or tick it.

Those three hold for every change, including any kind that's added later, and the server also checks them before it saves (src/rules.stet). The rest are about particular calls.

**The gate refuses just what it should.** A release or a catch-up is accepted exactly when the regional manager asks for it, the job is ready for it, and each chosen store still needs the job and has room in an allowed week. Each of those stores then has it, and no other week changes. src/gate_spec.stet spells out those conditions. A store's manager can tick or untick exactly the jobs on their list that aren't records or excused.

**Other actions change only what they name.** Deferring moves one job and gives it to no store, and taking back removes one job from one week. An excuse covers just the chosen stores, and only if they're all outstanding. Changing a store or a week's hours never adds or drops a job, and a time zone only ends the present week if the request names that week.

**Jobs are private.** A job's page, and its line on the board, in Jobs and in Outstanding, go only to its department and the regional manager. No other department can read its title or instructions. A store's manager can read only their own store's weeks and the jobs in them, and nobody else but the regional manager gets that store's list.

**Some figures are right.** A store's list for a week has exactly that week's jobs, with their titles, minutes and ticks. Its Behind figure is the same whoever asks, and equals both the unticked leftovers on that list and the sum of its own lines. A store is just one of to do, done, outstanding or excused on a job, and the server works out which. The hours that a week needs are the fewest quarter hours that its work fits in.

### Where the proofs stop
- They say nothing of a call that panics, which saves nothing. They trust Stet's database to undo a refused change, and its accounts to say who is calling.
- They trust the server's clock and the time zones' data. NOTES.md says how a clock that's set back can hide an overload.
- Less is proved to be private than NOTES.md keeps private. It's only tested that a department isn't sent the minutes of another's jobs one by one. The same goes for who is sent a store's details, ticks, catch-ups and excuses, or a job's department, its week and whether it's released.
- They don't cover data that another version saved. That's checked when this one first starts. It won't start on an overloaded week, a job that a store shouldn't have or has twice other than as a record, or a tick for a job that isn't on its store's list (src/validity.stet).

## What's only tested
All of the page is only tested. That includes a proposal's preview, keeping and erasing unsent proposals, asking before a time zone ends the week, and fitting the tables on a phone or a tablet.

So are accounts and invitations, including who can make someone a regional manager, and when People says "Not sent". The rule that an invitation's sender is still a regional manager is checked on every change that a regional manager makes, but it isn't proved.

Apart from a release, a catch-up and a tick, it's only tested that a valid request is accepted, and that a proposal or a store is saved as it was typed. The same goes for the words of a refusal and the ways out that it suggests, which saves count as an edit, that a withdrawn job stays withdrawn, and how far back a job that an older version deferred can be moved. It's also only tested that names aren't shared, and that no zone's clock change reopens a week, up to 2040.

The proofs say who may get an answer, and it's only tested that everyone who should get one does. So are the figures and lists that aren't named above. Those include each store's load, a job's counts and history, the board's lists, Outstanding's rows and count, which jobs are listed as left over, and what each line of a Behind figure says.

src/region_model.tests compares the server with a plain model of two stores over several weeks, and there are smaller models of one week, of invitations and of their mail. src/access.tests looks through every route for a leak or a panic. Other tests follow the example above, read back the screens, lose replies, crash the server during a release, and race changes against each other, in about ten orders each.

## Known limits
- A long link in a deferral's reason runs off a phone.
- After you confirm a time zone that ends the week, a notice says that the text may not have been saved, though it has been.
- An invitation's mail counts as sent once the relay accepts it, even if it bounces later, so look for bounces at MAIL_FROM.
- An invitation that an older version gave up more than 30 days before the upgrade left no trace, and stays "Invited".
- Stet's pages are experimental.

## Working on it
These two commands prove the claims and run the tests. The tests need Node 22.15 or later, and those of layout and of erasing unsent proposals need Chromium.

    stet prove --thorough
    stet test --thorough --scripts

`stet run --watch` needs that Node too, and serves the page at http://127.0.0.1:8081 as you edit it. Give it `SMTP=log SITE_URL=http://127.0.0.1:8081` as well as the settings above, so that an invitation's link leads there. The server also starts with no settings, but then has no regional manager.

The server is in src/. Start with state.stet, job.stet, plan.stet and follow_up.stet for the data, and rules.stet and access.stet for the rules. gate.stet releases jobs, standing.stet says how a store stands on one, and invitations.stet and deliveries.stet follow an invitation and its mail. The tests are beside them, and most begin with the small region in region.tests.

The page is in site/, and starts in site/src/app.stet. share/ has what both sides use, such as the arithmetic of weeks and minutes, and what a job means for a store. site/src/unsent.stet erases unsent proposals by the names that Stet stores them under, since Stet's own setting would also erase them when a session ends. Check those names after upgrading Stet.

The page uses Stet's look, data tables, dialogs, drafts, menus, toasts and tooltips. It leaves out MultiSelect, because a store is chosen beside its load, in a table, and the combobox, because a plain select is enough for a week or a place of work. Weeks have arrows and not tabs, since they have no end. A Behind figure opens in a dialog, with a plain list like a store's own, since there's nothing in it to sort or filter.

## Putting it online
For a hosting service, run `stet release --verify --target x86_64-linux-gnu` and then `stet deploy docker`, which adds a Dockerfile and out/backup. Ship everything in out/, and give it these settings. In a full copy of Stet, `stet doc DEPLOY BACKUPS` has the rest.
- HOST=0.0.0.0 serves other machines, and PORT is 8080 by default. HOSTS lists the names that people call it by, separated by commas, such as notes.example.com or a router's nas.lan or nas.fritz.box. The server refuses any other, apart from an address or a local name such as localhost.
- STET_BEHIND_PROXY=https says that a proxy in front of it handles TLS. With no proxy, as on a local network, set it to `none`. Passwords and cookies then travel unencrypted.
- DATA is the folder that it saves in, which has to be on a disk that lasts. After the first start, set DATA_THERE=1, so that it won't start empty if that disk is missing. Back it up with `out/backup --from FOLDER --to NEW_FOLDER`, and never with cp.
- ADMIN_EMAIL and ADMIN_PASSWORD add a regional manager. Use an address that's yours, since its mail can reset the password. If no regional manager can sign in, a new address adds another.
- SMTP is the mail relay's HOST:PORT, and SMTP_LOGIN is user:password@HOST if it needs a login. MAIL_FROM is the sender's address, and SITE_URL is where a mail's links lead. Nobody can join or be invited without them. To print mail instead, on your own machine, set SMTP=log.
