# Cabinet Quotes

A cabinet shop's quoting tool. The owner sets the plywood and writes templates, and estimators list a job's cabinets and its loose panels, such as fillers. The app lays every panel out on sheets, draws each sheet with its cuts in order, and prices the job by the sheets that it really takes. An issued quote keeps that layout and price for good.

    ADMIN_EMAIL=you@example.com ADMIN_PASSWORD=a-long-password stet run --watch

Open http://127.0.0.1:8081 and sign in with those. Load the starter set of plywood and templates, or add your own, and invite estimators under People. `stet run` prints the mail that it would send. It and the tests need Node 22.15 or later, and the scripts need Python 3. [NOTES.md](NOTES.md) has the rules and the open questions.

## Typing a length
Lengths are in inches, to 1/32. Type whole inches (`24`), a decimal (`24.5`), a fraction (`1/2`), or whole inches and a fraction (`24 1/2` or `24-1/2`), with or without an inch mark (`"`) after it. One dash may join the whole inches to the fraction, with no space on either side. Any other is refused, as in `24 - 1/2`, since the app does no subtraction.

## Gaps between a template's sizes
A row can be limited to a range of widths, heights or depths. A *gap* is a whole stretch of one dimension's sizes that's in none of its ranges, with one range below it and one above. Saving a template that has any asks first, and names each one.

**The check doesn't know which rows stand in for each other.** If Door is for widths up to 21 and Paired door for those over 24, it asks. But it doesn't if a shelf for widths over 18 happens to cover the stretch between them, or if there's no Paired door at all, though some cabinets then have no door. It may also ask about two rows that have nothing to do with each other.

## When a job changes after its quote
A job's latest quote tells its estimator and the owners whenever a quote issued today would differ from it, and gives today's price or says that there's none. Nobody else sees that, and it isn't printed. The quote can still be accepted, at its own price. In Jobs, a count of cabinets that isn't the latest quote's reads as "5 (1 quoted)".

## Starting a job from a quote
"Start a job from this", on any quote's page, opens a new job of your own with that quote's lines, at today's prices. The present notes of the quote's job come along if you're its estimator or an owner.

**Templates and plywoods are matched by name alone,** ignoring case and spaces at the ends, and a retired template counts. If one has been renamed or removed since the quote, no job is made until an owner gives one that name again. If the name has passed to a different template or plywood, the line takes that one.

## What's proved and what's tested

**The proofs start from the jobs, templates, plywood and saw as they're saved.** That those are saved just as someone typed them is only tested.

**Proved for every estimate** (`plan_for` in src/estimating.stet, and `of_job` in src/estimates.stet):
- A job gets no price if it's empty, or has a cabinet with no panels, a panel that can't be cut, or over 2,000 panels. Any other job gets one. A template's row that doesn't apply is neither checked nor counted.
- Working out a price always ends, and doesn't panic unless a template or a plywood is missing, or a sum passes 2^63.
- The estimate is of the job that was asked for, by the templates, plywood and saw that are saved now.
- A cabinet has the panels of just the rows that apply at its size, each under its own letter, in the numbers that the row and the quantity ask for. "Up to" includes its length, and "over" doesn't (`PanelRule.applies_to`, in share/template.stet).
- Each of their sides is what its row says: a fixed length, a dimension less an allowance, or a share of that. The shares and their gaps never take more than the allowance leaves, and would if they were 1/32 longer (`SideRule.applied_to`).
- A loose panel is row A of its own line, with that line's size, grain, plywood and quantity. The names of the panels and templates, and each cabinet's label, are the saved ones.
- Every panel is placed exactly once, and nothing else is. Each is on its own plywood, inside the trim and a blade's width from every other. One whose grain matters isn't turned.
- A sheet's cuts can be made in order, each straight across a piece that's on the bench, and they leave just its panels and offcuts.
- The panels of each plywood go to the packer largest first, and each sheet lists its own in that order. No sheet is blank, or is begun for a panel that would fit in an offcut that's left on an earlier one.
- The packer tries nine usual ways to lay out a plywood's panels, and searches for a better one. What it picks has no more sheets than any of the nine (`pack_best`, in src/packing.stet). That the estimate uses that pick is only tested.
- No layout depends on the clock or on chance.
- The total is the sum of those sheets' prices. There's one subtotal for each plywood, which counts its sheets, and they add up to that sum (`Plan.charges`, in share/plan.stet).
- A sheet's key has one line for each different panel on it and no others, with how many are drawn and how many of those are turned (`Sheet.key_lines`, in share/sheet.stet).

**Proved for every template** (`gaps_in`, in share/size_gaps.stet): each size that's in a gap is in one that's found, and each that's found is a whole gap. That the editor asks about them, once each and in order, is only tested.

**Proved for every change to the shop's data,** including any kind that's added later (src/state.stet):
- A new quote has its job's cabinets, loose panels, customer and title, and the templates, prices, saw and letterhead, as they stand when it's issued. It has the time, and the name of whoever issued it.
- Its sheets hold each of those panels once, with room for the blade and true to its grain. Their cuts go straight across and give just those panels, and no sheet is blank. Its total, in the list and on the quote itself, is the price of those sheets.
- An issued quote is never changed or deleted, nor is its job deleted. Quotes are numbered in order from 1001, and no layout is saved without its quote.
- Only a job's latest quote can be accepted, declined or reopened. An accepted quote is never replaced.
- No quote has the same fingerprint as the one that it replaces. A *fingerprint* is a hash of a quote's lines, layout, price, customer, title and letterhead.
- Only an owner changes the plywood, the templates, the saw or the letterhead. No template is deleted, a template's plywood exists, and no change leaves a cabinet without its template, or a loose panel without its plywood.
- An invitation is recorded only in the name of whoever is making the change.
- Only a job's estimator or an owner changes it, issues its quotes or records an answer.

**Proved of the calls that the page makes today:**
- A job's screen gets the fingerprint of the estimate that it's sent. A quote is issued only with the total and the fingerprint that the page sends back (`issue`).
- A customer's answer is saved as it was given, on that quote alone. It's refused if another has been recorded since the page read the quote (`set_answer`).
- A quote is read back as it was saved. It shows as replaced just when its job has a later one, and otherwise with the answer that was recorded.
- Asking whether a quote's job has changed gives nothing to someone who may not open the job, and nothing for a replaced quote (`since_quote`, in src/estimates.stet). Anyone else is told that the job has no price, if so. Otherwise they get the total of a right estimate for it today, unless that has the quote's fingerprint.
- A job that's started from a quote is the caller's, and has the quote's customer and just its lines, in their order. Each has the quoted size, quantity and label, or name and grain, and a template or a plywood of the quoted name (`start_job`, in src/from_quote.stet).
- Starting one adds that job and changes none of the shop's other data. It's refused just when there's no such quote or a line has no match. Its notes are those of the quote's job if the caller may read that, and are otherwise empty.
- A saved job can be opened only in the name of its estimator or an owner (`read_job`, in src/access.stet). That no call passes a job on to anyone else is only tested.

**Where the proofs stop.** They take the store and the sign-in library on trust, and end at the server's reply, so the page isn't covered, apart from working out the subtotals, the keys and the gaps. They're about changes, and not about rows that another release saved, or how those are upgraded. A new release tests three things of those as it starts: that a template's plywood and a quote's job exist, and that an accepted quote is its job's latest. Apart from starting a job from a quote, it's only tested that a change that's allowed goes through.

**Checked at each change, and not proved:** that no two plywoods or templates have the same name, that only an owner sets someone else's name, and that the recorded sender of each open invitation is an owner who isn't disabled.

**Only tested:**
- Everything on the page, including the drawings, how a key is worded and printed, the cut list and that nothing in it is cut off, the count of sheets by area, the question before a cabinet or a loose panel is removed, and that a new cabinet keeps its typed dimensions.
- That only an owner can invite someone, give a role or disable an account.
- That the lists of jobs and quotes leave none out.
- What a job's screen gets besides its estimate: its list of lines, why one can't be cut, and whether anything has changed since its last quote.
- That a plywood's refusal names a job that has a loose panel of it, that a job has at most 200 lines, and the counts of a job's cabinets, a quote's cabinets and a template's panels.
- That a shop from before there were loose panels keeps its templates, jobs and quotes. The gate checks one quoted job's fingerprint, and slow/older_shop.py opens what that release really saved.
- That a job from a quote gets "(copy)" in its title and has no quotes, which names count as the same, and that a refusal names the first line with no match. So is that starting one doesn't panic, even on an older release's quote.
- That two different quotes have different fingerprints, which is what stops one from being issued from a screen that's out of date, and what tells that a job has changed since its quote.
- That the packer's nine usual ways are still the first release's, so that no job takes more sheets than it did then, and, for 100 kitchens, that the search does as well as 300 tries by chance. src/plain_packer.tests is the model for both.
- How long a price takes, which slow/pricing_time.sh checks on an optimized build.
- That the order of a job's lines doesn't change its price, and that the lists stay quick however often a job is quoted.
- That a job's notes can't be told from its quote, that no other call tells another estimator how a quoted job has changed, that one estimator can't tell that another has a job, and that a visitor sees nothing.
- That each invitation's sender is recorded, and that just the right invitations end with an owner. src/invitations.tests compares that with a plain model.
- Signing in, inviting, retired templates, copying and handing over a job, and reading and writing inches.
- What happens in a race, a crash or a lost reply. src/main.tests also compares quoting with a plain model.

**Not promised:** the fewest sheets possible. For each plywood, the app takes the best of nine largest-first layouts, and then does a fixed amount of searching for one with fewer sheets.

    stet prove --thorough
    stet test --thorough --scripts
    slow/pricing_time.sh
    slow/older_shop.py

## Finding your way
- share/ has the types that both sides use, from a length in inches to a whole plan.
- src/ is the server. A job goes through estimating.stet, packing.stet and sawing.stet, with advice from strategies.stet and searching.stet. sheet_rules.stet says what a right layout is, and audit.stet what a right quote is. state.stet has what's saved, and access.stet who may open a job.
- site/src/ is the page, which starts in app.stet.
- After changing a saved type, run `stet accept`.

The page uses Stet's look, data tables, dialogs, drafts, menus, tabs, toasts, icons and zoomable. It leaves out the combobox, since a shop's templates and plywoods fit in a plain select, and the data table's grid for a template's panels, since they're saved together as one form. A job's lines and its charges are short lists with no columns to sort, so they aren't data tables.

## Putting it online
For a hosting service, run `stet release --verify --target x86_64-linux-gnu` and then `stet deploy docker`, which adds a Dockerfile and out/backup. Ship everything in out/, and give it these settings. `stet doc DEPLOY BACKUPS` has the rest.
- HOST=0.0.0.0 serves other machines, and PORT is 8080 by default. HOSTS lists the names that people call it by, separated by commas, such as quotes.example.com or a router's nas.lan or nas.fritz.box. The server refuses any other, apart from an address or a local name such as localhost.
- STET_BEHIND_PROXY=https says that a proxy in front of it handles TLS. With no proxy, as on a local network, set it to `none`. Passwords and cookies then travel unencrypted.
- DATA is the folder that it saves in, which has to be on a disk that lasts. After the first start, set DATA_THERE=1, so that it won't start empty if that disk is missing. Back it up with `out/backup --from FOLDER --to NEW_FOLDER`, and never with cp.
- ADMIN_EMAIL and ADMIN_PASSWORD add an owner. Use an address that's yours, since its mail can reset the password. If no owner can sign in, a new address adds another.
- SMTP is the mail relay's HOST:PORT, and SMTP_LOGIN is user:password@HOST if it needs a login. MAIL_FROM is the sender's address, and SITE_URL is where a mail's links lead. Nobody can be invited without mail, so with no relay, set SMTP=log and hand over the link that's printed.
