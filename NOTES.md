# Notes

## Open questions
- **Should an old invitation end if its sender had already left before senders were recorded?** Nothing says who sent it, so it works until its week runs out or the next regional manager is disabled or moved. That is the one gap in rule 11. If one left in the week before that upgrade, withdraw the invitations on People that you don't know.

## Rules that always hold
### The gate
1. No store is ever given more work in a week than it has spare time for. A job takes its fixed minutes, plus its minutes per aisle for each of that store's own aisles.
2. A release is all or nothing. If it would overload one of the chosen stores, none of them gets the job.
3. Work only reaches a store when the regional manager releases it, and only a store that it was proposed for. A store never has the same job twice.
4. Once a job is released, nobody can change or withdraw it.
5. A week that is over keeps its jobs, and the aisles and spare time that they were measured by. A change of time zone can't reopen it.
6. A job is never moved to before the week that its department asked for.
7. Every way out that a refusal suggests clears the week that it names.

### Who may do what
8. Only the regional manager records stores, spare hours and departments, and says where each person works.
9. Only a department proposes, edits or withdraws its own jobs. Only the regional manager releases or defers one, and can change nothing in it but its week.
10. Only a store's own manager ticks off its jobs, and only those on its list. A job that is ticked off can't be taken back.
11. Nobody joins on an invitation whose sender is no longer a regional manager.

### Who may see what
12. The regional manager sees everything.
13. A department sees its own jobs and how far each store has got with them. It sees every store's aisles and spare time, and how much of that each department uses, but never another department's jobs.
14. A store manager sees their own store and the jobs released to it. They never see a proposal, or another store.
15. Someone who has joined, but hasn't been given a department or a store, sees nothing.

## Other rules
- There is one region. It can have several regional managers, who all look after every store.
- Anyone can join with an email address that they confirm, or be invited. Each person works in one place: a department, a store, or the region.
- An invitation belongs to whoever sent it last. When a regional manager is disabled or moved, all of theirs that haven't been accepted are withdrawn, for any place and for good. Whoever made the change is shown those addresses, until they dismiss the notice or reload. People who have accepted stay.
- An invitation from before senders were recorded ends when any regional manager is disabled or moved. Someone who has only been invited to be one doesn't count, and nor does saving a regional manager's place unchanged.
- No two stores share a name, and no two departments do, whatever the capitals. They can be renamed, but not removed.
- A store has 1 to 500 aisles, and 0 to 1,000 spare hours a week, to the quarter hour.
- A week turns on Monday at midnight in the region's time zone, which is UTC until the regional manager sets it.
- If the server's clock is set back, a week that was over opens again. If a store changed in between, that week shows its old aisles and hours until its next change, and may really be overloaded. Every change to it has to fit the new ones, so the week may need more hours before a job can be taken back, and the refusal says how many.
- A job belongs to one week, Monday to Sunday. A department can ask for the same job for several weeks running, and each week is then decided by itself.
- The department says which stores it wants. The regional manager releases to all or some of those, and can't add others.
- A job is for this week or one of the next 52, and takes at least a minute. It can have up to 6,000 fixed minutes and 600 per aisle, in whole minutes, and be proposed for up to 13 weeks at once.
- A job that repeats is previewed in each store's tightest week, so a warning covers all its weeks. There's no preview until both numbers of minutes can be read, and those weeks' loads have come.
- A deferred job that its department edits becomes a fresh proposal, for whichever week they then ask for, even the one that it was deferred to. A save that asks for the same as before isn't an edit, whatever order its stores were ticked in.
- A job may fill a store's spare time exactly. Proposals hold no time until they're released.
- Deferring moves a proposal to a later week, with a reason, and it waits there for another decision. A proposal whose week is over has to be deferred or edited before it can be released.
- The regional manager can move a deferred job back, with a reason, to any week that isn't over and isn't before the one that its department last asked for. In that one it's proposed again. It still waits for a release, and its history shows the move.
- A job that was deferred before the week asked for was recorded can go back as far as the earliest week that its history shows since its last edit. It's still deferred there, since that isn't the week that was asked for.
- A proposal can't be turned down for good. The regional manager defers it with a reason, and its department can withdraw it.
- A store that was left out of a release can be given the job later, until the job's week is over.
- A change to a store's aisles or usual hours applies from this week on. It can't start later. A week that has been given hours of its own keeps them.
- A change of aisles, usual hours or one week's hours is refused if it would overload a week. The refusal names the earliest such week and the excess, and the least hours that it needs, to the quarter hour above, unless that's over 1,000.
- That refusal suggests giving the week those hours. If the store is losing aisles too, and the week couldn't be given so few yet, it suggests them as the usual hours. It only suggests taking jobs back if the unticked ones would free enough, and the week isn't overloaded already.
- Until its week is over, the regional manager can take a job back from a store, with a reason. It stays released, so its department still can't edit it.
- A job can be ticked off early or late, and unticked. A tick frees no time, since that time has been spent.
- A job that wasn't done stays on its store's list for four more weeks, but only counts against the week that it was released for. It isn't in a later week's "Still to do", so a store that's behind can be given a full week on top.
- A past week for which a store was never given a job, and whose hours were never set, shows that store's present aisles and hours, even if the store was added later.
- A proposal's form, whether it's new, a repeat of an earlier job or an edit, stays on that device as it was left until it's sent, cancelled or discarded. A store that's added meanwhile isn't ticked, and an edit shows others' changes to the fields that it hasn't touched. Signing out erases it, and so does anyone else's signing in.
