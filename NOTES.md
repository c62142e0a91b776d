# Notes

## Open questions for the owner
There are none.

## Rules that always hold

### Who may do what
- Nobody sees anything without an account, and only an owner can invite someone.
- Nobody gets in by an invitation whose sender has since been disabled or made an estimator.
- Only an owner changes the plywood, the templates, the saw or the shop's details. Estimators can read them.
- A job is seen and changed only by its estimator and by owners. Only they can issue its quotes, or record what the customer answered.
- A job's notes go only to someone who may open that job. A job that they start from its quote gets its present notes, and anyone else's gets none.
- Everyone in the shop can read every issued quote, so that anyone can answer the phone or run the saw.
- Someone who may not open a job learns nothing from its quote of how the job has changed, or what it costs today.

### Sizes
- Choosing a template never changes a dimension that someone typed.

### Layouts
- Each side of a cabinet's panel is what its row says: a fixed length, the cabinet's width, height or depth less an allowance, or one of 2 to 20 equal shares of that.
- A side's shares and their gaps never take more than the dimension less its allowance, and shares that were 1/32 longer would.
- A row that's limited to some sizes gives nothing at any other. "Up to" includes its length, and "over" doesn't. The other rows keep their letters.
- A job's sheets hold each of its loose panels, and each panel of the rows that apply, exactly once, and nothing else. Each is on the plywood that it names.
- A plywood can't be removed while any job has a loose panel of it. The refusal names such a job.
- Every panel lies inside its sheet's trimmed edges, and at least a blade's width from every other.
- A panel whose grain matters is never turned. Its length runs along the sheet's length.
- Panels are placed largest first, and every cut goes straight across the piece that it's made in. The cuts leave just the panels and the offcuts.
- A sheet is begun only for a panel that no offcut can take.
- The order in which a job lists its cabinets and loose panels makes no difference to its price.
- Searching never costs a sheet. No job takes more of any plywood than the best of the first release's nine layouts.
- A sheet's key accounts for exactly the panels drawn on it.
- The same job always gets the same layout, after a restart and on any machine.

### Quotes
- A quote charges for exactly the sheets drawn, and no sheet is drawn empty. Its subtotals add up to its total.
- A quote is of its job's cabinets and loose panels, by the templates, prices and saw as they stand when it's issued.
- An issued quote is never changed or deleted, whatever happens to the templates, the plywood or its job. It keeps its panels and its price.
- Nobody issues a price or a layout other than the one on their screen.
- A job that has a panel that can't be cut, or a cabinet with no panels, gets no price and no quote. Any other gets a price, if it has from 1 to 2,000 panels.
- An accepted quote is never replaced.
- An answer is refused if another has been recorded since its screen was drawn, even one that left the same status.
- A job that's started from a quote has just that quote's lines, in their order.
- Starting one changes no quote and no other job.

## Other rules
- A quote is for plywood alone, with no line for labor, hardware, markup or tax.
- Lengths are in inches, to 1/32, and prices are in US dollars.
- The owner may list several kinds of plywood, and each panel of a template names one.
- "Largest" means by area. Of two panels with the same area, the longer goes first, then one whose grain matters, and then the wider.
- A typed length that isn't a whole number of 32nds is refused, and never rounded. So is a fraction such as 231/4, which has probably lost a space.
- A fixed side is from 1/32 to 240 inches, and the gap between shares from 0 to 240. A share is rounded down to 1/32, and can't be cut if it comes to less. A row's count is set apart from its shares.
- A row's range is of one dimension, and needs at least one end. One that no size can be in is refused, such as over 18 and up to 18, or over 240.
- Saving a template asks first whenever it has a gap between its rows' ranges, even one that it already had. Canceling saves nothing and keeps what's typed, and confirming saves it as it is.
- A template's count of panels is for its usual size. It may be saved even if no row applies there.
- A job follows the catalog as it changes. A cabinet or a loose panel that can't be cut is still saved, and says what's wrong. So is a cabinet with no panels.
- A loose panel is a numbered line among the cabinets, marked with that number and A. It isn't counted as a cabinet, and a line never changes from one kind to the other.
- Removing a cabinet asks first, naming its quantity, template, size and any label, and so does removing a loose panel. It's refused if the line is changed while the question is open, even if it's changed back.
- A job has up to 200 lines of cabinets and loose panels, each up to 99 times, and gets a price for up to 2,000 panels. A template has up to 26 rows of panels, each up to 20 times.
- A job of 200 panels is priced within half a second, and the largest within two.
- A job keeps the best of the nine usual layouts unless the search saves a sheet. Very rarely, a job with one panel fewer takes a sheet more.
- Offcuts serve only the job that made them. Each job starts from whole sheets.
- The edge trim includes the blade's width for that cut. A panel may touch the trimmed edge.
- Quotes are numbered from 1001. A job's new quote replaces its last, and only the latest can be accepted, declined or reopened. Quotes don't expire.
- A job gets no new quote while its latest is accepted, or if the new one would say just the same.
- A job's latest quote, whatever its status, tells those who may open the job if a quote issued today would differ from it, or if the job has no price. Any difference in the lines, layout, price, customer, title or letterhead counts. The notice gives today's price, isn't printed, and stops no answer.
- In Jobs, a job whose count of cabinets isn't its latest quote's shows both, as "5 (1 quoted)". The column sorts by the job's own count.
- A quote keeps the customer, the title, the letterhead and the issuer's name that it was issued with. It never shows the job's notes.
- A quote is printed with its sheets or with its list of panels, whichever is showing. A sheet's cuts are printed by themselves.
- The list of panels shows every heading and value whole, at every width and on paper. A name may wrap, but a length stays on one line. In a window under about 1,100 pixels wide, each panel is a card.
- Under each drawing is a key, with a line for each mark in order: its name, how many are on this sheet, its length × width, and how many are turned. A panel is turned when its length runs across the sheet, and a square one never is.
- A key is printed on the same page as its sheet, in smaller type if it's long. Only one with hundreds of lines runs on to the next.
- A job that has been quoted can't be deleted.
- An owner can hand a job to anyone who can sign in. A copy of a job belongs to whoever made it, and has no quotes.
- Anyone in the shop can start a job from any quote, whatever its status, by a button that isn't printed. The job is theirs, has no quotes, and has the quote's customer and its title with "(copy)".
- Its lines take the templates and plywoods that have the quote's names today, ignoring case and spaces at the ends. If a line has no match, no job is made, and the refusal gives the first such line's number and the missing name.
- A template is retired, and never deleted. It stays in the jobs that have it, and comes along in a copy or in a job that's started from a quote. It can't be added to a job.
- A plywood can't be removed while any template uses it, even a retired one.
- No two plywoods, and no two templates, have the same name. Case and spaces at the ends are ignored, but an extra space inside makes another name.
- A new cabinet keeps each dimension that has been typed since its form was last cleared, even one that's invalid or the same as a usual size. The others, and any that are blank, take the usual size of each template that's chosen. Editing a cabinet's template changes no dimension.
- A half-written template, new cabinet or new loose panel stays on the device, for that account, until it's saved, canceled or discarded. If its form would now start differently, as when a usual size has changed, it waits for "Continue here".
- The starter set loads only into a shop that has no plywood, so a shop that loaded it before it had Door base and Drawer base doesn't gain them.
- Owners can demote or disable each other, but not themselves.
- When an owner is disabled or made an estimator, their open invitations are withdrawn, and restoring them revives none. People who have accepted stay.
- An invitation belongs to whoever sent it last. One with no recorded sender ends when anyone who is listed as an owner, even an invited one, is next disabled or made an estimator.
- People choose their own names, even a colleague's. A quote keeps only the name.
- For handing over a job, retiring a template, and giving a role or disabling someone, the last press to arrive wins.
- An account has no limit on its jobs or its quotes.
