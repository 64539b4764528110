# Notes

## Open questions
None.

## Rules that always hold
### The gate
1. No store is ever given more work in a week than it has spare time for. A job takes its fixed minutes, plus its minutes per aisle for each of that store's own aisles.
2. A release, a catch-up or an excuse is all or nothing. If a job would overload one of the chosen stores, none of them gets it.
3. Work only reaches a store when the regional manager releases it or catches the store up on it, and only a store that it was proposed for. There's never more than one week in which a store can tick a job. Any other week that has the job has only a record of it.
4. Once a job is released, nobody can change or withdraw it.
5. A week that is over keeps its jobs and their minutes, and the aisles and spare time that they were measured by. A change of time zone can't reopen it, and never ends a week unless the regional manager has confirmed that.
6. A job is never moved to before the week that its department asked for, or caught up before its own week.
7. Every way out that a refusal suggests clears the week that it names.
8. Each store that a released job was proposed for is exactly one of these: to do, done, outstanding or excused. An excused store can't be given the job, or tick it.

### Who may do what
9. Only the regional manager records stores, spare hours and departments, and says where each person works.
10. Only a department proposes, edits or withdraws its own jobs. Only the regional manager releases or defers one, and can change nothing in it but its week. Only the regional manager catches a store up, excuses it or undoes an excuse.
11. Only a store's own manager ticks off its jobs, and only those on its list. A job that is ticked off can't be taken back, caught up or excused.
12. Nobody joins on an invitation whose recorded sender is no longer a regional manager.

### Who may see what
13. The regional manager sees everything.
14. A department sees its own jobs and how far each store has got with them. It sees every store's aisles and spare time, and how much of that each department uses or has left over, but never another department's jobs.
15. A store manager sees their own store and the jobs released to it. They never see a proposal, another store, or Outstanding.
16. Someone who has joined, but hasn't been given a department or a store, sees nothing.

### How far behind a store is
17. A store's Behind figure is the same on everyone's board, and equals the unticked leftovers on that store's own list.
18. What's shown on opening a figure adds up to that figure.

### Proposals and invitations that haven't been sent
19. A begun proposal is as its author left it until it's sent, cancelled, discarded or erased. Nobody else sees it, and it never changes how a fresh form starts.
20. People never shows "Invited" for an invitation whose mail has been given up.

## Other rules
- There is one region. It can have several regional managers, who all look after every store.
- Anyone can join with an email address that they confirm, or be invited. Each person works in one place: a department, a store, or the region.
- An invitation belongs to whoever sent it last. When a regional manager is disabled or moved, all of theirs that haven't been accepted are withdrawn, for any place and for good. Whoever made the change is shown those addresses, until they dismiss the notice or reload. People who have accepted stay.
- People shows "Not sent" in place of "Invited" once the mail for someone's latest invitation has been refused, has failed for three days, or has been dropped because they were disabled or it expired. That stays until they're invited again, even if they then get a link through Forgot your password. It can be withdrawn or sent again like any other.
- An invitation from before senders were recorded ends when any regional manager is disabled or moved. Until then it works for the rest of its week, even if its sender had already left. Someone who has only been invited to be one doesn't count, and nor does saving a regional manager's place unchanged.
- No two stores share a name, and no two departments do, whatever the capitals. They can be renamed, but not removed.
- A store has 1 to 500 aisles, and 0 to 1,000 spare hours a week, to the quarter hour.
- A week turns on Monday at midnight in the region's time zone, which is UTC until the regional manager sets it.
- If a zone would end the present week at the moment that it's saved, the regional manager is told which week, and that it can't be reopened. Confirming covers only that week. A zone that only brings its end nearer is saved with no warning.
- If the server's clock is set back, a week that was over opens again. If a store changed in between, that week shows its old aisles and hours until its next change, and may really be overloaded. Every change to it has to fit the new ones, so the week may need more hours before a job can be taken back, and the refusal says how many.
- A job belongs to one week, Monday to Sunday. A department can ask for the same job for several weeks running, and each week is then decided by itself.
- The department says which stores it wants. The regional manager releases to all or some of those, and can't add others.
- A job is for this week or one of the next 52, and takes at least a minute. It can have up to 6,000 fixed minutes and 600 per aisle, in whole minutes, and be proposed for up to 13 weeks at once.
- A job that repeats is previewed in each store's tightest week, so a warning covers all its weeks. There's no preview until both numbers of minutes can be read, and those weeks' loads have come.
- A deferred job that its department edits becomes a fresh proposal, for whichever week they then ask for, even the one that it was deferred to. A save that asks for the same as before isn't an edit, whatever order its stores were ticked in.
- A job may fill a store's spare time exactly. Proposals hold no time until they're released.
- Deferring moves a proposal to a later week, with a reason, and it waits there for another decision. A proposal whose week is over has to be deferred or edited before it can be released.
- The regional manager can move a deferred job back, with a reason, to any week that isn't over and isn't before the one that its department last asked for. In that one it's proposed again. It still waits for a release, and its history shows the move.
- A job that was deferred before the week asked for was recorded can go back as far as the earliest week that its history shows since its last edit. It's still deferred there, since that isn't the week that was asked for.
- A proposal can't be turned down for good. The regional manager defers it with a reason, and its department can withdraw it.
- Until a job's own week is over, it can also be released again, to any store that's outstanding on it.
- A change to a store's aisles or usual hours applies from this week on. It can't start later. A week that has been given hours of its own keeps them.
- A change of aisles, usual hours or one week's hours is refused if it would overload a week. The refusal names the earliest such week and the excess, and the least hours that it needs, to the quarter hour above, unless that's over 1,000.
- That refusal suggests giving the week those hours. If the store is losing aisles too, and the week couldn't be given so few yet, it suggests them as the usual hours. It only suggests taking jobs back if the unticked ones would free enough, and the week isn't overloaded already. A record or an excused job can't be taken back, so those don't count.
- Until the week that a store has a job in is over, the regional manager can take it back, with a reason. It stays released, so its department still can't edit it.
- A job can be ticked off early or late, and unticked. A tick frees no time, since that time has been spent.
- A job that wasn't done stays on its store's list for four more weeks, unless it's caught up or excused. Until it's caught up, it only counts against the week that was missed. It isn't in a later week's "Still to do", so a store that's behind can be given a full week on top.
- A past week for which a store was never given a job, and whose hours were never set, shows that store's present aisles and hours, even if the store was added later.
- A proposal's form, whether it's new, a repeat of an earlier job or an edit, stays on that device as it was left until it's sent, cancelled or discarded. While one tab has it, another starts afresh and offers to continue it. A store that's added meanwhile isn't ticked, and an edit shows others' changes to the fields that it hasn't touched. Signing out erases it, and so does anyone else's signing in. It outlasts a session that runs out or is ended from elsewhere, but goes if nobody opens it for six months.
- From 360 to 1,280 px wide, all of a row in People and in Jobs is in view without scrolling sideways. So are each store's name, present week and Edit button in Stores, where the later weeks may scroll.
- The header gives a person's name and where they work, or just one if they're the same.

### Following a job through
- A store is outstanding on a released job that was proposed for it if it was left out, had it taken back, or hasn't ticked it off once its week is over. That has no time limit. A late tick settles it, and unticking undoes that.
- Outstanding has a row for each such job and store, with the oldest job's week first, and then by job and by the store's name. A row has the minutes by the store's present aisles, and the first allowed week with room, worked out as if there were no other rows. Only this week's board gives the count.
- A catch-up gives one job to any of its outstanding stores, each in a week of its own. An allowed week isn't over, isn't before the job's own, and is at most 52 after this one. A refusal names each overloaded store, week and excess.
- In that week it's like any released job. If it's missed or taken back, the store is outstanding again.
- When an undone job is caught up, the week that's over keeps a record of it, marked with the week that it went to. That mark stays, even if the job is then taken back. A record isn't left over or still to do, can't be ticked or unticked, and never counts as done. If the clock is set back, a week with a record can't be given that job again.
- The regional manager can excuse any outstanding rows on one page of the list, with one reason. An undone job is then marked excused in its week, which keeps its minutes. It isn't left over or still to do. The store isn't told the reason.
- An excuse is undone on the job's page, which puts the store back as it stood. A catch-up and an undoing take no reason. The job's history shows all three.
- A released job's page and the list of jobs count each store that isn't excused, once. Its minutes go by the week that it has the job in, or by its present aisles if it has it in none. So they differ from Outstanding's if a store missed the job and its aisles have changed since.
- A week's board lists the jobs released for that week and those caught up in it. It counts only the stores that have the job in that week, including as a record or excused.
- Only this week's board has Behind: the time of each store's leftovers that aren't ticked off, by the minutes on its own list. So it covers the last four weeks, and nothing that was caught up, excused, left out or taken back. It only informs, and uses none of a store's spare time.
- Opening a store's figure lists those jobs, each with its department, the week that it's left over from and its minutes. The oldest week comes first, and then they go by title. On a department's board, each week ends with a line for each other department, which has no title, link or count of jobs. That's so even where a line happens to be one job's minutes.
