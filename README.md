# What Head Office Asks

A task gate for a grocery chain. It turns each head office request into each store's own hours, so that small stores aren't swamped.

- **Departments** propose jobs, as fixed minutes plus minutes per aisle. As they type, they see which stores a job would overload, and which departments already use those stores' time.
- **The regional manager** records each store's aisles and spare hours, and releases or defers each proposal. They can leave stores out of a release, give one week different hours, and take a job back from a store.
- **Store managers** see only the jobs released to their own store, and tick them off.

NOTES.md has the rules, and the questions that the brief left open.

## Starting it
The tests and `stet run --watch` need Node 22.15 or later.

    ADMIN_EMAIL=you@example.com ADMIN_PASSWORD=choose-a-password stet run --watch

Open http://127.0.0.1:8081 and sign in with those details, as the regional manager. Add stores and departments, and then invite people. `stet run` prints the mail that it would send, with each invitation's link. The server also starts with no settings, but then has no regional manager.

    stet prove --thorough
    stet test --thorough --scripts

## What's proved
These hold for every mutation (src/rules.stet), and are also checked on every change.

- No store's week is ever saved with more work than spare time, and each is saved with that store's own aisle count.
- Only the regional manager changes what's in a store's week, and nobody changes a saved week that is over. A change of time zone never reopens one.
- Only the regional manager releases or defers a job, records stores and departments, or puts someone in one.
- Only a job's own department proposes, edits or withdraws it. The regional manager can change only its week.
- A released job's wording, minutes, week and requested stores never change.
- Only a store's own manager ticks or unticks its jobs.
- A store only gets a job that is released and was proposed for it, with that job's minutes and in that job's week.
- A change to a store's aisles or hours reaches all its weeks that aren't over.
- A store never has the same job twice.
- A tick is only saved for a job on that store's list, and a job that is ticked off isn't taken back.

A release is accepted exactly when the regional manager asks for it, the job is as they saw it and isn't withdrawn, its week isn't over, and each chosen store was asked for, doesn't have it yet and has room by its own aisles. Then every chosen store has the job, and no other store's week changes (src/gate_spec.stet).

Deferring moves just that job to the later week, and taking back removes just that job from just that store. Changing a store or a week's hours never adds or drops a job. A store's manager can tick or untick exactly the jobs on their own list, and that changes no other tick.

These are proved of single functions. That the exports call them with the right week and the right person is only tested.

- The function that saves a store's week refuses it only if it's overloaded.
- The functions that open private rows give a whole job only to its department and the regional manager. They give a store manager only their own store's weeks, and the wording of the jobs in those. The compiler checks that no other code opens those rows, apart from the rules.

## What's only tested
Everything else, including all of the page and accounts. The tests read back the screens' figures, compare the gate with a plain model, race releases against each other, lose replies, and crash the server during a release. src/access.tests looks for leaks through every route.

## Finding your way
- src/ is the server. Start with state.stet, job.stet and plan.stet for the data, rules.stet and access.stet for the rules, and gate.stet for releasing.
- site/ is the page, which starts in site/src/app.stet. share/ has the arithmetic of weeks and minutes, which both sides use.
- The page uses Stet's look, data tables, dialogs, menus, toasts and tooltips. It leaves out MultiSelect, because a store is chosen beside its load, in a table, and the combobox, because a plain select is enough for a week or a place of work. Weeks have arrows and not tabs, since they have no end.
- Regional managers can move or disable each other. Nobody sets another's password: invitations and forgotten passwords go by mail.

## Putting it online
Stet's pages are experimental, and `stet doc KNOWN.pages` lists their known bugs.

For a hosting service, run `stet release --verify --target x86_64-linux-gnu` and then `stet deploy docker`, which adds a Dockerfile and out/backup. Ship everything in out/, and give it these settings. `stet doc DEPLOY BACKUPS` has the rest.
- HOST=0.0.0.0 serves other machines, and PORT is 8080 by default. HOSTS lists the names that people call it by, separated by commas, such as notes.example.com or a router's nas.lan or nas.fritz.box. The server refuses any other, apart from an address or a local name such as localhost.
- STET_BEHIND_PROXY=https says that a proxy in front of it handles TLS. With no proxy, as on a local network, set it to `none`. Passwords and cookies then travel unencrypted.
- DATA is the folder that it saves in, which has to be on a disk that lasts. After the first start, set DATA_THERE=1, so that it won't start empty if that disk is missing. Back it up with `out/backup --from FOLDER --to NEW_FOLDER`, and never with cp.
- ADMIN_EMAIL and ADMIN_PASSWORD add a regional manager. Use an address that's yours, since its mail can reset the password. If no regional manager can sign in, a new address adds another.
- SMTP is the mail relay's HOST:PORT, and SMTP_LOGIN is user:password@HOST if it needs a login. MAIL_FROM is the sender's address, and SITE_URL is where a mail's links lead. Nobody can join or be invited without them. To print mail instead, on your own machine, set SMTP=log.
