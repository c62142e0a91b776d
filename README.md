# Cabinet Quotes

A cabinet shop loses money when it estimates plywood by area, since panels never fill a sheet. This web app lays every panel of a job out on sheets, draws each sheet with its cuts in order, and prices the job by the sheets that it really takes. A quote is in US dollars and for plywood alone, with no line for labor, hardware, markup or tax.

An *owner* lists the shop's kinds of plywood, and writes *templates*, which say what panels a cabinet has at any size and which plywood each is cut from. An *estimator* lists a job's cabinets and its *loose panels*, such as fillers, and issues a quote. The quote keeps its layout and its price for good.

## Running it
You need Stet, and Node 22.15 or later. Run this in the project's folder:

    ADMIN_EMAIL=you@example.com ADMIN_PASSWORD=a-long-password stet run --watch

Then open http://127.0.0.1:8081, and sign in with that address and password. You're the shop's first owner.

## From an empty shop to a quote
1. Press **Load a starter set**. The shop now has three plywoods and seven templates, which you can change under Plywood and Templates.
2. Press **New job**. Enter Ruiz as the customer and Laundry as the job, and press **Start job**.
3. Choose the template Wall cabinet. Enter a width of 15, a height of 36 and a quantity of 3, leave the depth at 12, and press **Add cabinet**. The job costs $298, for one sheet each of 3/4 maple ($92), 1/4 maple ($38) and 3/4 walnut ($168).
4. Press **Add a loose panel…**. Name it Filler, choose 3/4 walnut, enter a length of 36 and a width of `2 1/2`, and press **Add loose panel**. The job still costs $298, since the filler fits on the doors' sheet. Below the price, **Sheets (3)** has the drawings, and **Panels (25)** has the list of panels.
5. Press **Issue quote**, and then **Issue**. That opens quote 1001, which you can print for the customer, and later mark accepted or declined.
6. Under Plywood, change the price of 3/4 walnut to $180, and then open quote 1001 again. It's still for $298, and it tells you that the job costs $310 today.

To add an estimator, invite them under People. `stet run` prints the mail with their link, and doesn't send it.

## Using it
[NOTES.md](NOTES.md) has the rest of the rules.

### Typing a length
Lengths are in inches, to 1/32. Type whole inches (`24`), a decimal (`24.5`), a fraction (`1/2`), or whole inches and a fraction (`24 1/2` or `24-1/2`), with or without an inch mark (`"`) after it. One dash may join the whole inches to the fraction, with no space on either side. Any other is refused, as in `24 - 1/2`, since the app does no subtraction. A length that falls between two 32nds is refused too, and never rounded, and so is `231/4`, which has probably lost a space.

### Gaps between a template's sizes
A template's row of panels can be limited to a range of widths, heights or depths. A *gap* is a whole stretch of one dimension's sizes that's in none of its ranges, with one range below it and one above. Saving a template that has any, even one that it already had, asks first and names each one. Confirming saves it as it is, and canceling saves nothing and keeps what's typed.

**The check doesn't know which rows stand in for each other.** If Door is for widths up to 21 and Paired door for those over 24, it asks. But it doesn't if a shelf for widths over 18 happens to cover the stretch between them, or if there's no Paired door at all, though some cabinets then have no door. It may also ask about two rows that have nothing to do with each other.

### When a job changes after its quote
A job's latest quote, whatever its status, tells the job's estimator and the owners if a quote issued today would differ in its lines, layout, price, customer, title or letterhead. The notice gives today's price, or says that there's none. It isn't printed, and the quote can still be answered, at its own price. In Jobs, a count of cabinets that isn't the latest quote's reads as "5 (1 quoted)".

### Starting a job from a quote
Anyone in the shop can press **Start a job from this** on any quote. That opens a new job of their own, with no quotes, at today's prices. It has the quote's customer and lines, and its title with "(copy)".

**Templates and plywoods are matched by name alone,** ignoring case and spaces at the ends, and a retired template counts. If one has been renamed or removed since the quote, no job is made until an owner gives one that name again, and the refusal gives the first such line's number and the missing name. If the name has passed to a different template or plywood, the line takes that one.

## What's proved and what's tested
The app doesn't promise the fewest sheets possible. For each plywood, it takes the best of nine largest-first layouts, and then does a fixed amount of searching for one with fewer sheets.

**These are proved,** for every input:
- **Panels.** An estimate has just the job's loose panels and the panels that its templates call for, in the right sizes and numbers, by the catalog that's saved now. A job gets a price unless it's empty, or has a cabinet with no panels, a panel that can't be cut, or over 2,000 panels.
- **Layouts.** Every panel is placed exactly once, on its own plywood, inside the trim and with room for the blade. None is turned if its grain matters. The cuts go straight across, and each sheet lists its panels largest first. No sheet is blank, or is begun for a panel that would fit an offcut that's left on an earlier one. No layout depends on the clock or on chance.
- **Prices.** The total is the price of the sheets drawn, and the subtotals add up to it. A sheet's key counts just the panels that are drawn on it.
- **Quotes.** A new quote is of its job and the catalog as they stand, and has the total that the estimator's page sent back. An issued quote is never changed or deleted, and is read back as it was saved. Only a job's latest quote is answered, no answer undoes one that its sender hadn't seen, and an accepted quote is never replaced.
- **Who may do what.** Only an owner changes the plywood, the templates, the saw or the letterhead. Only a job's estimator or an owner opens it, changes it, quotes it or records an answer, and its quote's notice goes to nobody else. No template is deleted, and no plywood is removed while it's in use.
- **Starting from a quote.** The new job has just the quote's lines, in their order, and nothing else in the shop's data changes. It gets the old job's notes only if the caller may open that job.
- **Gaps.** Every gap in a template is found, and each that's found is whole.

The proofs start from what's saved, and end at the server's reply. They take the store and the sign-in library on trust, and don't cover rows that another release saved. On the page, they cover only working out the subtotals, the keys and the gaps.

**These are checked at each change, and not proved.** No two plywoods or templates have the same name, only an owner sets someone else's name, and an open invitation's recorded sender is an owner who isn't disabled.

**These are only tested:**
- All that the page shows and prints, the example above, how lengths are read, and that what's typed is what's saved.
- Signing in, invitations, roles, retired templates, copying and handing over a job, the lists of jobs and quotes, and that no other call gives away a job or its notes.
- That two different quotes have different *fingerprints*. A fingerprint is a hash of what a quote says. It's what stops a quote from being issued from a screen that's out of date, and what tells that a job has changed.
- Which names count as the same, and that an allowed change goes through, apart from starting a job from a quote.
- That a job takes no more sheets than it did in the first release, that the order of its lines doesn't change its price, and how long a price takes.
- What happens in a race, a crash or a lost reply, and that an older release's shop still opens.

These commands run the proofs and the tests. The scripts need Python 3.

    stet prove --thorough
    stet test --thorough --scripts
    slow/pricing_time.sh
    slow/older_shop.py

## Finding your way
- share/ has the types that both sides use, from a length in inches to a whole plan.
- src/ is the server. A job goes through estimating.stet, packing.stet and sawing.stet, with advice from strategies.stet and searching.stet. sheet_rules.stet says what a right layout is, and audit.stet what a right quote is. state.stet has what's saved, state_rules.stet how that may change, and access.stet who may open a job.
- site/src/ is the page, which starts in app.stet.
- The tests of both are in src/, in a .tests file for each subject, and src/helpers/ has what they share.

[AGENTS.md](AGENTS.md) says what to watch for when you change the code.

The page uses Stet's look, data tables, dialogs, drafts, menus, tabs, toasts, icons and zoomable. It leaves out the combobox, since a shop's templates and plywoods fit in a plain select, and the data table's grid for a template's panels, since they're saved together as one form. A job's lines and its charges are short lists with no columns to sort, so they aren't data tables.

## Putting it online
For a hosting service, run `stet release --verify --target x86_64-linux-gnu` and then `stet deploy docker`, which adds a Dockerfile and out/backup. Ship everything in out/, and give it these settings. `stet doc DEPLOY BACKUPS` has the rest.
- HOST=0.0.0.0 serves other machines, and PORT is 8080 by default. HOSTS lists the names that people call it by, separated by commas, such as quotes.example.com or a router's nas.lan or nas.fritz.box. The server refuses any other, apart from an address or a local name such as localhost.
- STET_BEHIND_PROXY=https says that a proxy in front of it handles TLS. With no proxy, as on a local network, set it to `none`. Passwords and cookies then travel unencrypted.
- DATA is the folder that it saves in, which has to be on a disk that lasts. After the first start, set DATA_THERE=1, so that it won't start empty if that disk is missing. Back it up with `out/backup --from FOLDER --to NEW_FOLDER`, and never with cp.
- ADMIN_EMAIL and ADMIN_PASSWORD add an owner. Use an address that's yours, since its mail can reset the password. If no owner can sign in, a new address adds another.
- SMTP is the mail relay's HOST:PORT, and SMTP_LOGIN is user:password@HOST if it needs a login. MAIL_FROM is the sender's address, and SITE_URL is where a mail's links lead. Nobody can be invited without mail, so with no relay, set SMTP=log and hand over the link that's printed.
