# Notes

## Open questions
None.

## Rules that always hold
### The gate
1. No store is ever given more work in a week than it has spare time for. A job takes its fixed minutes, plus its minutes per aisle for each of that store's own aisles.
2. A release, a catch-up or an excuse is all or nothing. If a job would overload one of the chosen stores, none of them gets it.
3. Work only reaches a store when the regional manager releases it or catches the store up on it, and only a store that it was proposed for. There's never more than one week in which a store can tick a job. Any other week that has the job has only a record of it.
4. Once a job is released, nobody can change or withdraw it.
5. A week that is over keeps its jobs and their minutes, and the aisles and spare time that they were measured by. A change of time zone can't reopen it. A zone that would end the present week at the moment that it's saved only does so once the regional manager has been told which week, and that it can't be reopened, and has confirmed that very week.
6. A job is never moved to before the week that its department asked for, or caught up before its own week.
7. Every way out that a refusal suggests clears the week that it names.
8. Each store that a released job was proposed for is exactly one of these: to do, done, outstanding or excused. An excused store can't be given the job, or tick it.

### Who may do what
9. Only the regional manager records stores, spare hours and departments, and says where each person works.
10. Only a department proposes, edits or withdraws its own jobs. Only the regional manager releases or defers one, and can change nothing in it but its week. Only the regional manager catches a store up, excuses it or undoes an excuse.
11. Only a store's own manager ticks off its jobs, and only those on its list. A job that is ticked off can't be taken back, caught up or excused.
12. Nobody joins on an invitation whose recorded sender is no longer a regional manager.

### Who may see what
13. The regional manager sees everything.
14. A department sees its own jobs and how far each store has got with them. It sees every store's aisles and spare time, and how much of that each department uses or has left over, but never another department's jobs.
15. A store manager sees their own store and the jobs released to it. They never see a proposal, another store, or Outstanding.
16. Someone who has joined, but hasn't been given a department or a store, sees nothing.

### How far behind a store is
17. A store's Behind figure is the same on everyone's board, and equals the unticked leftovers on that store's own list.
18. What's shown on opening a figure adds up to that figure.

### Proposals and invitations that haven't been sent
19. A begun proposal, whether it's new, a repeat or an edit, stays on its device as its author left it, until it's sent, cancelled, discarded or erased. Nobody else sees it, and it never changes how a fresh form starts.
20. People shows "Not sent", and never "Invited", once the mail for someone's latest invitation has been given up. That's when it has been refused, has failed for three days, or has been dropped because they were disabled or it expired. It stays until they're invited again, even if they get a link through Forgot your password.

## Other rules
### People
- There is one region. It can have several regional managers, who all look after every store, and can move or disable each other.
- Anyone can join with an email address that they confirm, or be invited. Nobody sets another's password, since invitations and forgotten passwords go by mail.
- Each person works in one place: a department, a store, or the region. The header gives their name and that place, or just one if they're the same.
- An invitation belongs to whoever sent it last, and can be withdrawn or sent again until it's accepted. When a regional manager is disabled or moved, all of theirs that haven't been accepted are withdrawn, for any place and for good. Whoever made the change is shown those addresses, until they dismiss the notice or reload.
- An invitation from before senders were recorded ends when any regional manager is disabled or moved. Until then it works for the rest of its week, even if its sender had already left. Someone who has only been invited to be one doesn't count, and nor does saving a regional manager's place unchanged.

### Stores and weeks
- No two stores share a name, and no two departments do, whatever the capitals. They can be renamed, but not removed.
- A store has 1 to 500 aisles, and 0 to 1,000 spare hours a week, to the quarter hour. A change to those applies from this week on, but the regional manager can give one week hours of its own, which it keeps.
- A change of aisles or hours is refused if it would overload a week. The refusal names the earliest such week, the excess, and the least hours that it needs, to the quarter hour above, unless that's over 1,000. It suggests giving the week those hours, or making them the usual hours if the store is losing aisles too and the week couldn't be given so few yet. It only suggests taking jobs back if those that can be taken back would free enough, and the week isn't overloaded already.
- A past week for which a store was never given a job, and whose hours were never set, shows that store's present aisles and hours, even if the store was added later.
- A week turns on Monday at midnight in the region's time zone, which is UTC until the regional manager sets it.
- If the server's clock is set back, a week that was over opens again, though it can't be given a job that it has a record of. If a store changed in between, that week shows its old aisles and hours until its next change, and may really be overloaded. Every change to it has to fit the new ones, so the week may need more hours before a job can be taken back, and the refusal says how many.
- From 360 to 1,280 px wide, all of a row in People and in Jobs is in view without scrolling sideways. So are each store's name, present week and Edit button in Stores, where the later weeks may scroll.

### Proposing
- A job is for this week or one of the next 52. It takes at least a minute, and can have up to 6,000 fixed minutes and 600 per aisle, in whole minutes.
- A job can be proposed for up to 13 weeks running, and each week is then decided by itself. It's previewed in each store's tightest week, so a warning covers them all. There's no preview until both numbers of minutes can be read, and those weeks' loads have come.
- A begun proposal is erased when its author signs out, anyone else signs in, or nobody opens it for six months. It outlasts a session that runs out or is ended from elsewhere. While one tab has it, another starts afresh and offers to continue it. A store that's added meanwhile isn't ticked, and an edit shows others' changes to the fields that it hasn't touched.

### Deciding
- Proposals hold no time until they're released, and a job may fill a store's spare time exactly.
- The regional manager releases a job to all or some of the stores that it was proposed for. Until its own week is over, it can be released again, to any store that's outstanding on it. A proposal whose week is over has to be deferred or edited first.
- A proposal is never turned down for good. The regional manager defers it to a later week, or moves it back to one that isn't over, always with a reason that its history shows, and it waits there for another decision. It's proposed again in the week that its department last asked for, and deferred in any other. If that week was never recorded, it stays deferred, and can go back as far as the earliest week that its history shows since its last edit.
- An edit makes a deferred job a fresh proposal, for whichever week is then asked for, even the one that it was deferred to. A save that asks for the same as before isn't an edit, whatever order its stores were ticked in.
- Until the week that a store has a job in is over, the regional manager can take it back, with a reason, unless it's a record or excused. The job stays released.

### Following a job through
- A job can be ticked off early or late, and unticked. A tick frees no time. If two managers tick it off, the first tick stands.
- A job that wasn't done is a leftover, and stays on its store's list for four more weeks, unless it's caught up or excused. It only counts against the week that was missed, and isn't in a later week's "Still to do".
- A store is outstanding on a released job that was proposed for it if it was left out, had it taken back, or hasn't ticked it off once its week is over. That has no time limit. A late tick settles it, and unticking undoes that.
- Outstanding has a row for each such job and store, with the oldest job's week first, and then by job and by the store's name. A row has the minutes by the store's present aisles, and the first allowed week with room, worked out as if there were no other rows. Only this week's board gives the count.
- A catch-up gives one job to any of its outstanding stores, each in a week of its own, where it's like any released job. An allowed week isn't over, and is at most 52 after this one. A refusal names each overloaded store, week and excess.
- When an undone job is caught up, the week that's over keeps a record of it, marked with the week that it went to. That mark stays, even if the job is then taken back. A record isn't left over or still to do, and never counts as done.
- The regional manager can excuse any outstanding rows on one page of the list, with one reason, which the store isn't told. An undone job is then marked excused in its week, and isn't still to do. An excuse is undone on the job's page, which puts the store back as it stood. A catch-up and an undoing take no reason. The job's history shows all three.

### Figures
- A released job's page and the list of jobs count each store that isn't excused, once. Its minutes go by the week that it has the job in, or by its present aisles if it has it in none. So they differ from Outstanding's if a store missed the job and its aisles have changed since.
- A week's board lists the jobs released for that week and those caught up in it. It counts only the stores that have the job in that week, including as a record or excused.
- Only this week's board has Behind. Opening a store's figure lists its unticked leftovers, each with its department, the week that it's left over from and its minutes. The oldest week comes first, and then they go by title. On a department's board, each week ends with a line for each other department, which has no title, link or count of jobs, even if it happens to be one job's minutes.
