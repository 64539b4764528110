# Reviews

## January 8, 2027, at ddd42d3
One small bug, in the form for a new proposal. I found no way to overload a store, lose saved work, or see or change what isn't one's own.

### Bug
**A blank proposal takes its week and stores from a form that was begun in another tab.**

- **Input.** On Monday, March 1, Pat opens Propose a job, types the title Labels, and leaves that tab open. Rita adds a store, Quay. On March 8, Pat opens Propose a job in a second tab of the same browser, and gets a blank form. Pat types Posters and 5 fixed minutes, and sends it.
- **The right answer.** The blank form starts like any other, with next week (March 15) and all three stores. NOTES.md keeps only a form that has been begun as it was left, and src/kept_form.tests expects a new week or a new store to change a fresh one.
- **What it did.** The form started with March 8 and with Quay unticked, so Posters was proposed for this week and two stores. The next blank form did the same. On March 15, a blank form starts with "Mar 8 – Mar 14 (over)". It comes right once the first tab's form is sent or cancelled.
- **The harm.** The week and the boxes are on show, but nothing says that they aren't the usual ones. The regional manager can't add Quay to that job, and Quay is never outstanding on it.

### For the owner to decide
I saw each of these. They follow README.md or NOTES.md, so they aren't counted as bugs.

- **A clock that runs fast and is then put right can hide an overload.** Corner has Labels (20 min, plus 10 per aisle) on March 1. With the clock at March 8, it goes from 4 aisles to 20. Back on March 1, its week shows 1 h of 2 h in use, though the work is now 3 h 40 min. Should such a week be flagged?
- **A mistaken time zone can end a week early, for good.** At 10:00 UTC on a Sunday, saving Pacific/Kiritimati made every unticked job outstanding at once, and going back to UTC was refused until Monday. Should the form warn that a change will end the week?
- **A missed job that's caught up and then taken back can't be ticked anywhere, and isn't in Behind.** Corner misses March 1, is caught up for March 15, and has that taken back. Its manager is still told "That job was moved to the week of March 15", which no longer has it. Only Outstanding lists it for Corner. Should it be a leftover again?
- **Behind can give away one job's figures.** When Pricing has a single leftover, Safety's line for Pricing is that job's minutes at each store that hasn't ticked it off. This belongs with the open question in NOTES.md.

### What I tried
- **The built server,** with 200 stores and 1,040 jobs, each released to 190 of them. The slowest query was the list of all jobs, at 0.9 s, and the board took 0.05 s. I sent 15 queries as each kind of person and as a stranger, raced ten catch-ups (one won), repeated a request, and killed and restarted it with nothing lost.
- **The page, with someone else acting meanwhile:** an edit or a withdrawal during a decision, two people editing one proposal, a tick during an excuse, and a person moved or disabled with a tab open.
- **The page by itself:** Monday's midnight with boards and dialogs open, lost, late and repeated calls, drafts in two tabs, more stores than fit on a page, sorting by Behind across weeks, and the main screens at 390 px.
- **Odd input:** hours such as 7,5 and 1,000, other languages and device time zones, unknown zones, near-duplicate names, and addresses with impossible pages, weeks and ids.
- **Invitations** that were expired, disabled, for a taken address, or used through Join or Forgot your password.
- I didn't try data saved by an older build, or a real mail relay.
