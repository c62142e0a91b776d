# Reviews

## 2027-01-08, at ecabd9d: no bug found

### What was tried
- **On the built server:** quotes of 2,000 sheets with 80-character names in several scripts, read back and started as jobs after a kill. A job from each of 100 random kitchens' quotes, which all got the same layout and price. Eight callers issuing one job at once, and eight starting from one quote. A visitor. The pricing times, of which the slowest was about 0.7 s.
- **In Chromium:** the pages of a 2,000-sheet job and quote, a 190-line job following a new price, typing while a cabinet is being saved, the editor at 1,280 pixels and a quote at 375. Sheets, cuts and a list of 1,004 rows were printed to PDF.
- **In scenes:** two owners changing and removing rows of one template, drafts after a reload, a template retired while it's chosen, odd lengths and prices, and a lost reply with a restart. Also another estimator, a disabled one, a job handed over while it's open, and inviting an address that has an account.
- **Not tried:** an older release's data, backups, and a real mail relay.

### For the owner to decide
Each of these was seen. The ticket, README.md or NOTES.md allows it, but it could hurt someone.
1. **Going back to an earlier quote leaves two that stand.** Start a job from an open quote of $270 and issue it. Both quotes stay open, and Quotes shows $540 waiting for an answer. Both can be accepted, too. That's right for a repeat order, but if the customer only changed their mind, someone has to remember to decline the first job's quote.
2. **A name that has passed to another plywood is taken with no warning.** Quote one loose panel of 3/4 walnut, 84 × 24, at $168. Rename that plywood to 3/4 walnut A1, and the $92 one to 3/4 walnut. A job from the quote costs $92, and its line reads just as it did before.
3. **Another estimator gets no notes, and isn't told.** With "Ceiling 97" in the job's notes, a colleague's job from its quote has none, so they may work without the site's measurements. This is the open question in NOTES.md.
4. **An owner who is leaving can keep a second account.** Pat invites another address of theirs as an owner, and accepts. Once Pat is disabled, that account is still an owner, and People doesn't say who invited it.
5. **An estimator can issue a quote in someone else's name.** Bo changes their name to Owner, and their next quote says "by Owner" for good.
6. **Adding a panel can lower the price,** so the smaller job was charged for a sheet that it didn't need. It happened in 5 of 3,105 random jobs. From the starter set, at the usual heights and depths, take 3 Wall cabinets 30 wide, 2 Base cabinets of 24, 2 Wall cabinets of 21, 3 Sink bases of 36, 2 Drawer bases of 18 and 3 Sink bases of 30. They cost $1,652, or $1,560 with a 30 × 3 filler of 3/4 maple whose grain matters.

### Blemishes
- "24 - 1/2" is read as 24 1/2, as "24-1/2" is, though someone might mean 23 1/2.
- A printed quote can split a line between pages. With 14 cabinets on letter paper, the 13th's size is on the page after its name.
- The list of panels is printed with its search box and buttons, and a sheet's cuts with the zoom buttons.
- On the screen, a cut's number from 100 up loses part of its first digit.
