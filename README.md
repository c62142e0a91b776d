# Cabinet Quotes

A cabinet shop's quoting tool. The owner sets the plywood and writes templates, and estimators list a job's cabinets. The app lays every panel out on sheets, draws each sheet with its cuts in order, and prices the job by the sheets that it really takes. An issued quote keeps that layout and price for good.

    ADMIN_EMAIL=you@example.com ADMIN_PASSWORD=a-long-password stet run --watch

Open http://127.0.0.1:8081 and sign in with those. Load the starter set of plywood and templates, or add your own, and invite estimators under People. `stet run` prints the mail that it would send. It and the tests need Node 22.15 or later, and one script needs Python 3. [NOTES.md](NOTES.md) has the rules and the open questions.

## What's proved and what's tested

**Proved for every estimate that gives a price** (`plan_for`, in src/estimating.stet):
- Each panel's sides are its cabinet's dimensions less the template's allowances, in the numbers that the template and the quantity ask for.
- Every panel is placed exactly once, on its own plywood, inside the trim and a blade's width from every other. One whose grain matters isn't turned.
- The panels of each plywood go to the packer largest first, and no sheet is blank.
- The total is the sum of those sheets' prices.

That an estimate is given the right job and today's catalog is only tested, and so is which jobs are refused a price.

**Proved for every mutation** (`State.rules`, in src/state.stet):
- An issued quote is never changed or deleted, and its total is the price of the sheets that are saved with it.
- Only an owner changes the plywood, the templates, the saw or the letterhead, and no template is deleted.
- Only a job's estimator or an owner changes it, issues its quotes or records an answer.

It's also proved that the one function that can look inside a saved job does so only for its estimator or an owner.

**Checked whenever a quote is saved, and not proved:** that its cuts, made in order and each straight across a piece, give just its panels and offcuts (src/audit.stet).

**Only tested:** everything on the page, including the drawings and the subtotals. Also reading and writing inches, signing in, that a visitor sees nothing, that nothing is issued from a screen that's out of date, which quote stands, and what happens in a race, a crash or a lost reply.

**Not promised:** the fewest sheets possible. The app keeps the best of nine largest-first layouts for each plywood.

    stet prove --thorough
    stet test --thorough --scripts

## Finding your way
- share/ has the types that both sides use, from a length in inches to a whole plan.
- src/ is the server. A job goes through estimating.stet, packing.stet and sawing.stet, and sheet_rules.stet says what a right layout is. state.stet has what's saved, and access.stet who may open a job.
- site/src/ is the page, which starts in app.stet.
- After changing a saved type, run `stet accept`.

The page uses Stet's look, data tables, dialogs, menus, tabs, toasts, icons and zoomable. It leaves out the combobox, since a shop's templates fit in a plain select, and the data table's grid for a template's panels, since they're saved together as one form. Cabinets and charges are short lists with no columns to sort, so they aren't data tables.

## Putting it online
For a hosting service, run `stet release --verify --target x86_64-linux-gnu` and then `stet deploy docker`, which adds a Dockerfile and out/backup. Ship everything in out/, and give it these settings. `stet doc DEPLOY BACKUPS` has the rest.
- HOST=0.0.0.0 serves other machines, and PORT is 8080 by default. HOSTS lists the names that people call it by, separated by commas, such as quotes.example.com or a router's nas.lan or nas.fritz.box. The server refuses any other, apart from an address or a local name such as localhost.
- STET_BEHIND_PROXY=https says that a proxy in front of it handles TLS. With no proxy, as on a local network, set it to `none`. Passwords and cookies then travel unencrypted.
- DATA is the folder that it saves in, which has to be on a disk that lasts. After the first start, set DATA_THERE=1, so that it won't start empty if that disk is missing. Back it up with `out/backup --from FOLDER --to NEW_FOLDER`, and never with cp.
- ADMIN_EMAIL and ADMIN_PASSWORD add an owner. Use an address that's yours, since its mail can reset the password. If no owner can sign in, a new address adds another.
- SMTP is the mail relay's HOST:PORT, and SMTP_LOGIN is user:password@HOST if it needs a login. MAIL_FROM is the sender's address, and SITE_URL is where a mail's links lead. Nobody can be invited without mail, so with no relay, set SMTP=log and hand over the link that's printed.
