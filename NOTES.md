# Notes

## Rules that always hold

### Who may do what
- Nobody sees anything without an account.
- Only an owner can invite someone, and nobody gets in by an invitation whose sender has since been disabled or made an estimator. That withdraws the sender's open invitations, and restoring them revives none, but people who have accepted stay. An invitation's sender is whoever sent it last. One with no recorded sender ends when anyone who is listed as an owner, even an invited one, is next disabled or made an estimator.
- Only an owner changes the plywood, the templates, the saw or the shop's details. Estimators can read them.
- A job is seen and changed only by its estimator and by owners. Only they can issue its quotes, or record what the customer answered.
- Everyone in the shop can read every issued quote, so that anyone can answer the phone or run the saw. But someone who may not open its job learns nothing of how the job has changed, or what it costs today.
- A job's notes go only to someone who may open that job, and are never on a quote. A job that they start from its quote gets its present notes, and anyone else's gets none.

### The catalog
- No two plywoods, and no two templates, have the same name. Case and spaces at the ends are ignored, but an extra space inside makes another name.
- A template is retired, and never deleted. It can't then be added to a job, but it stays in the jobs that have it, and comes along in a copy.
- A plywood can't be removed while any template uses it, even a retired one, or any job has a loose panel of it. The refusal names such a template or job.

### Sizes
- Choosing a template never changes a dimension that someone typed. For a new cabinet, that's each one typed since its form was last cleared, even one that's invalid or the same as a usual size. The others, and any that are blank, take the usual size of each template that's chosen. For a saved cabinet, no dimension changes.
- Each side of a cabinet's panel is what its row says: a fixed length, the cabinet's width, height or depth less an allowance, or one of 2 to 20 equal shares of that.
- A share is rounded down to 1/32, and can't be cut if it comes to less. So a side's shares and their gaps never take more than the dimension less its allowance, and shares that were 1/32 longer would.
- A row that's limited to some sizes gives nothing at any other. "Up to" includes its length, and "over" doesn't. The other rows keep their letters.

### Layouts
- A job's sheets hold each of its loose panels, and each panel of the rows that apply, exactly once, and nothing else. Each is on the plywood that it names.
- Every panel lies inside its sheet's trimmed edges, and at least a blade's width from every other. The trim includes the blade's width for that cut, so a panel may touch the trimmed edge.
- A panel whose grain matters is never turned. Its length runs along the sheet's length.
- Panels are placed largest first, by area. Of two with the same area, the longer goes first, then one whose grain matters, and then the wider.
- Every cut goes straight across the piece that it's made in. The cuts leave just the panels and the offcuts.
- Each job starts from whole sheets, and a sheet is begun only for a panel that none of its own offcuts can take.
- Searching never costs a sheet. A job keeps the best of the first release's nine layouts for each plywood, unless the search saves a sheet.
- The same job always gets the same layout, after a restart and on any machine, and the order of its lines makes no difference to its price.
- A sheet's key accounts for exactly the panels drawn on it.

### Quotes
- A job that has a panel that can't be cut, or a cabinet with no panels, gets no price and no quote. Any other gets a price, if it has from 1 to 2,000 panels.
- A quote charges for exactly the sheets drawn, and no sheet is drawn empty. Its subtotals add up to its total.
- A quote is of its job's cabinets and loose panels, by the templates, prices and saw as they stand when it's issued.
- Nobody issues a price or a layout other than the one on their screen.
- An issued quote is never changed or deleted, and nor is its job deleted. It keeps its panels, price, customer, title, letterhead and issuer's name, whatever happens to the templates, the plywood or its job.
- Quotes are numbered in order from 1001. A job's new quote replaces its last, but an accepted quote is never replaced, and none is issued that would say just the same as the last.
- A job that's started from a quote has just that quote's lines, in their order. Starting one changes no quote and no other job.

### Answers
- Only a job's latest quote can be accepted, declined or reopened.
- An answer is refused if another has been recorded since its screen was drawn, even one that left the same status.

## Other rules

### Templates
- A template has up to 26 rows of panels, each up to 20 times. A row's count is set apart from its shares.
- A fixed side is from 1/32 to 240 inches, and the gap between shares from 0 to 240.
- A row's range is of one dimension, and needs at least one end. One that no size can be in is refused, such as over 18 and up to 18, or over 240.
- A template's count of panels is for its usual size. It may be saved even if no row applies there.
- The starter set loads only into a shop that has no plywood.

### Jobs and quotes
- A job has up to 200 lines of cabinets and loose panels, each up to 99 times. An account has no limit on its jobs or its quotes, and quotes don't expire.
- A job follows the catalog as it changes. A cabinet or a loose panel that can't be cut is still saved, and says what's wrong. So is a cabinet with no panels.
- A loose panel is a numbered line among the cabinets, marked with that number and A. It isn't counted as a cabinet, and a line never changes from one kind to the other.
- Removing a cabinet asks first, naming its quantity, template, size and any label, and so does removing a loose panel. It's refused if the line is changed while the question is open, even if it's changed back.
- A job of 200 panels is priced within half a second, and the largest within two.
- Very rarely, a job with one panel fewer takes a sheet more.
- An owner can hand a job to anyone who can sign in. A copy of a job belongs to whoever made it, and has no quotes.
- In Jobs, the column of cabinets sorts by the job's own count, and not by its quote's.

### On the screen and on paper
- A half-written template, new cabinet or new loose panel stays on the device, for that account, until it's saved, canceled or discarded. If its form would now start differently, as when a usual size has changed, it waits for "Continue here".
- A quote is printed with its sheets or with its list of panels, whichever is showing, and without the button that starts a job from it. A sheet's cuts are printed by themselves.
- The list of panels shows every heading and value whole, at every width and on paper. A name may wrap, but a length stays on one line. In a window under about 1,100 pixels wide, each panel is a card.
- Under each drawing is a key, with a line for each mark in order: its name, how many are on this sheet, its length × width, and how many are turned. A panel is turned when its length runs across the sheet, and a square one never is.
- A key is printed on the same page as its sheet, in smaller type if it's long. Only one with hundreds of lines runs on to the next.

### People
- Owners can demote or disable each other, but not themselves.
- People choose their own names, even a colleague's. A quote keeps only the name.
- For handing over a job, retiring a template, and giving a role or disabling someone, the last press to arrive wins.
