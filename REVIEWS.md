# Reviews

## January 8, 2027, at ddd42d3
One small bug, in the form for a new proposal. I found no way to overload a store, lose saved work, or see or change what isn't one's own.

### Bug
**A blank proposal takes its week and stores from a form that was begun in another tab.**

- **Input.** On Monday, March 1, Pat opens Propose a job, types the title Labels, and leaves that tab open. Rita adds a store, Quay. On March 8, Pat opens Propose a job in a second tab of the same browser, and gets a blank form. Pat types Posters and 5 fixed minutes, and sends it.
- **The right answer.** The blank form starts like any other, with next week (March 15) and all three stores. NOTES.md keeps only a form that has been begun as it was left, and src/kept_form.tests expects a new week or a new store to change a fresh one.
- **What it did.** The form started with March 8 and with Quay unticked, so Posters was proposed for this week and two stores. The next blank form did the same. On March 15, a blank form starts with "Mar 8 – Mar 14 (over)". It comes right once the first tab's form is sent or cancelled.
- **The harm.** The week and the boxes are on show, but nothing says that they aren't the usual ones. The regional manager can't add Quay to that job, and Quay is never outstanding on it.

### For the owner to decide
I saw each of these. They follow README.md or NOTES.md, so they aren't counted as bugs.

- **A clock that runs fast and is then put right can hide an overload.** Corner has Labels (20 min, plus 10 per aisle) on March 1. With the clock at March 8, it goes from 4 aisles to 20. Back on March 1, its week shows 1 h of 2 h in use, though the work is now 3 h 40 min. Should such a week be flagged?
- **A mistaken time zone can end a week early, for good.** At 10:00 UTC on a Sunday, saving Pacific/Kiritimati made every unticked job outstanding at once, and going back to UTC was refused until Monday. Should the form warn that a change will end the week?
- **A missed job that's caught up and then taken back can't be ticked anywhere, and isn't in Behind.** Corner misses March 1, is caught up for March 15, and has that taken back. Its manager is still told "That job was moved to the week of March 15", which no longer has it. Only Outstanding lists it for Corner. Should it be a leftover again?
- **Behind can give away one job's figures.** When Pricing has a single leftover, Safety's line for Pricing is that job's minutes at each store that hasn't ticked it off. This belongs with the open question in NOTES.md.

### What I tried
- **The built server,** with 200 stores and 1,040 jobs, each released to 190 of them. The slowest query was the list of all jobs, at 0.9 s, and the board took 0.05 s. I sent 15 queries as each kind of person and as a stranger, raced ten catch-ups (one won), repeated a request, and killed and restarted it with nothing lost.
- **The page, with someone else acting meanwhile:** an edit or a withdrawal during a decision, two people editing one proposal, a tick during an excuse, and a person moved or disabled with a tab open.
- **The page by itself:** Monday's midnight with boards and dialogs open, lost, late and repeated calls, drafts in two tabs, more stores than fit on a page, sorting by Behind across weeks, and the main screens at 390 px.
- **Odd input:** hours such as 7,5 and 1,000, other languages and device time zones, unknown zones, near-duplicate names, and addresses with impossible pages, weeks and ids.
- **Invitations** that were expired, disabled, for a taken address, or used through Join or Forgot your password.
- I didn't try data saved by an older build, or a real mail relay.

## January 8, 2027, a second look, at e321878
One bug, which loses an unsent proposal. I looked where the review above didn't, and found nothing wrong with the gate, saved data or who may see what.

### Bug
**An unsent proposal is erased when its author's session ends, though they never signed out.**

- **Input.** Pat signs in on March 1. On March 30, Pat opens Propose a job, types a title and instructions, and closes the tab. On April 1, Pat opens Propose a job in the same browser, and is asked to sign in, since a session lasts 30 days. Pat signs in. Nobody else has used the device.
- **The right answer.** The form is as it was left. NOTES.md keeps it "until it's sent, cancelled or discarded", and names only two other things that erase it: signing out, and someone else's signing in.
- **What it did.** The form was blank, and the text was nowhere on the page. A notice said only "Your last change may not have been saved before you left. Please check." Coming back before the session ended brought the form back.
- **A quicker way to see it.** Begin the form and leave the page, change Pat's password from another device, and then open the form and sign in. I saw that with the built server in Chromium, for a new proposal and for an edit.
- **The harm.** Every session ends this way, however often it's used. The work survives only if Pat signs in through "Your session has ended", in a tab that was left open. Reloading that tab first loses it too.

### For the owner to decide
I saw each of these. README.md and NOTES.md don't rule them out, so they aren't counted as bugs.

- **An invitation that the mail relay refuses looks as if it was sent.** With the relay answering 550, Rita is told that it's on its way, and People shows Invited. Only the server's log says that it was given up. Should People say so?
- **A store that has closed can't be retired.** With 0 spare hours, it's still ticked on a new proposal, which then "would overload" it. Leaving it out of the release adds a row to Outstanding, with "No week has room". Should a store be able to close?
- **An upgrade keeps a leaver's old invitation alive.** On the build at 56c829b, Ann invites Bea as a regional manager, and is then disabled. After the upgrade, Bea's link still makes her one. NOTES.md allows that for the rest of its week. Should README.md tell whoever upgrades to check People's invitations?
- **Other tables run off a tablet, as Outstanding did.** At 800 px, with long but likely names, Stores' Edit buttons, People's menus and Jobs' Total time are reached only by scrolling sideways. Should they fit too?
- **A long link in a deferral's reason runs out of the notice on the job's page.** At 360 px, that cuts off the notice's other words, and the whole page scrolls sideways. Should it wrap?

### What I tried
- **An upgrade** from the build at 56c829b, with ticks, old deferrals, a taking back, sessions, invitations and a mail still queued. All of it came through, and could be moved back, caught up or excused as NOTES.md says.
- **Mail through a small relay of my own, without TLS:** down, slow and refusing among good addresses, and addresses with capitals, apostrophes and accents. Good mail wasn't held up.
- **Accounts:** two regional managers removing each other at once, 12 times (one won each time), and restarts with ADMIN_EMAIL naming a demoted manager, another member or a new address.
- **The built page in Chromium:** double and triple clicks, searches, a dialog open as its session ends, and plain HTTP under a local network's name. With 200 stores, I paged through a proposal's form, caught up 199 at once in 0.5 s, and excused 80.
- **Forms:** Back during a confirmation, a week filling while Defer is open, an edit that meets a deferral or a colleague's change of stores, sending while offline, and titles with markup, emoji and invisible characters.
- **Layout:** the main screens and dialogs at five widths, from 360 to 1,280 px.
- I didn't try a backup and restore, or Docker, since the tools that `stet deploy` needs weren't installed. Nor did I try a relay with TLS or a login.
