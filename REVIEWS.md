# Reviews

## 2027-01-08, at ecabd9d: no bug found

### What was tried
- **On the built server:** quotes of 2,000 sheets with 80-character names in several scripts, read back and started as jobs after a kill. A job from each of 100 random kitchens' quotes, which all got the same layout and price. Eight callers issuing one job at once, and eight starting from one quote. A visitor. The pricing times, of which the slowest was about 0.7 s.
- **In Chromium:** the pages of a 2,000-sheet job and quote, a 190-line job following a new price, typing while a cabinet is being saved, the editor at 1,280 pixels and a quote at 375. Sheets, cuts and a list of 1,004 rows were printed to PDF.
- **In scenes:** two owners changing and removing rows of one template, drafts after a reload, a template retired while it's chosen, odd lengths and prices, and a lost reply with a restart. Also another estimator, a disabled one, a job handed over while it's open, and inviting an address that has an account.
- **Not tried:** an older release's data, backups, and a real mail relay.

### For the owner to decide
Each of these was seen. The ticket, README.md or NOTES.md allows it, but it could hurt someone.
1. **Going back to an earlier quote leaves two that stand.** Start a job from an open quote of $270 and issue it. Both quotes stay open, and Quotes shows $540 waiting for an answer. Both can be accepted, too. That's right for a repeat order, but if the customer only changed their mind, someone has to remember to decline the first job's quote.
2. **A name that has passed to another plywood is taken with no warning.** Quote one loose panel of 3/4 walnut, 84 × 24, at $168. Rename that plywood to 3/4 walnut A1, and the $92 one to 3/4 walnut. A job from the quote costs $92, and its line reads just as it did before.
3. **Another estimator gets no notes, and isn't told.** With "Ceiling 97" in the job's notes, a colleague's job from its quote has none, so they may work without the site's measurements. This is the open question in NOTES.md.
4. **An owner who is leaving can keep a second account.** Pat invites another address of theirs as an owner, and accepts. Once Pat is disabled, that account is still an owner, and People doesn't say who invited it.
5. **An estimator can issue a quote in someone else's name.** Bo changes their name to Owner, and their next quote says "by Owner" for good.
6. **Adding a panel can lower the price,** so the smaller job was charged for a sheet that it didn't need. It happened in 5 of 3,105 random jobs. From the starter set, at the usual heights and depths, take 3 Wall cabinets 30 wide, 2 Base cabinets of 24, 2 Wall cabinets of 21, 3 Sink bases of 36, 2 Drawer bases of 18 and 3 Sink bases of 30. They cost $1,652, or $1,560 with a 30 × 3 filler of 3/4 maple whose grain matters.

### Blemishes
- "24 - 1/2" is read as 24 1/2, as "24-1/2" is, though someone might mean 23 1/2.
- A printed quote can split a line between pages. With 14 cabinets on letter paper, the 13th's size is on the page after its name.
- The list of panels is printed with its search box and buttons, and a sheet's cuts with the zoom buttons.
- On the screen, a cut's number from 100 up loses part of its first digit.

## 2027-01-09, at 41fb21c: one small bug

### Bug: the list of panels cuts off the plywood's name
- **Input:** load the starter set, and add 3/4 mahogany, 96 × 48 at $210. Quote a job of two loose panels named Filler, 30 × 3, one of 3/4 maple and one of mahogany. Open the quote's Panels tab in Chromium, in a window 1,280 pixels wide.
- **Right answer:** each row shows its plywood, since whoever runs the saw goes by this list.
- **What it did:** both rows say "3/4 ma…", so they differ only in their marks, and pointing at one shows no more. The starter set's own three names are all cut off at 1,024, 1,280 and 1,400 pixels, and "3/4 mahogany" still is at 1,920. So are panels' names: "Finished end panel, left" and "Finished end panel, right" are both "Finished end…". Plywoods' names are whole on paper, and at 768 and 375 pixels. No price or layout is affected.

### What was tried
This looked where the review above didn't.
- **Older releases:** 120 quotes issued across 14c70e8, 2dc1891 and 06571c9, all read back unchanged and started as jobs. Their answers, sessions and invitations, going back a release, and tabs and drafts left open through an upgrade.
- **The data folder:** a stopped server's copy with 300 quotes, each of its files removed and each large one cut in half, a link to it, and a second server on it. The server either had every quote or refused to start.
- **Mail, through a relay on this machine with no TLS or login:** one that's down, slow or refuses an address, a restart with mail waiting, and a sender who is disabled meanwhile. Also ADMIN_EMAIL as an address that's taken.
- **In Chromium:** 14 random runs of edits and reloads in the template editor, drafts across jobs and copies, double clicks, and Back after signing out. Searching and sorting the lists, prices typed in a German browser, printing in dark mode, and sheets wider than they're long.
- **Size:** a shop of 10,000 jobs and quotes, and jobs of 1,976 panels in many sizes, which were each issued within 0.4 s.
- **Not tried:** out/backup, which this machine's toolchain doesn't write, and a relay with TLS or a login.

### For the owner to decide
Each of these was seen, and none breaks a rule.
1. **A gap between two rows' ranges drops a panel with no warning.** Change Door base's Door to "up to 21", and leave Paired door at "over 24". The template is saved, and a Door base 24 wide then has no door. It's quoted at $130 in place of $298.
2. **A quote is accepted with no word that its job has grown.** Quote one Wall cabinet at $298, add four Tall pantries, and mark the quote accepted. Jobs shows "Accepted", 5 cabinets and $298, though those five cost $1,262. Only the job's own page shows both prices.
3. **People shows "Invited" for an invitation that can't be used.** If the relay refuses the address, the page still says "They've been mailed a link", and only the log says otherwise. Disabling and enabling someone who is invited ends their link, too.

### Blemishes
- Choosing a template for a new cabinet overwrites a size that was typed first, so 27 × 42 becomes 18 × 30.
- A job that an older release quoted says "The job or the catalog has changed" when only the packer has, and it now saves a sheet.
- New template lists a half-written copy of a template with only Discard beside it. Nothing says that "Make a copy" brings it back.
