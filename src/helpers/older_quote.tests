// A quote that an older release could have issued, and this one can't.
import server/scenarios { TestClient }
import ../../share/plan { Plan }
import ../fingerprint { Heading, fingerprint_of }
import ../main { restart_with }
import ../packing { unsearched }
import ../state { Quote, QuoteBody }
import ./accounts { id_of }
import ./estimator { shown }

// Saves quote 1001 for the laundry, with its first plywood laid out as it was before there was a
// search.
pub fn issue_unsearched(owner: TestClient, job_id: Str) {
  :priced(today) = shown(owner, job_id).estimate else never
  maple = today.sheets[0].placements.map(placed => placed.panel)
  sheets = unsearched(maple, today.saw) + today.sheets[1..]
  plan = Plan { ..today, sheets, total: sheets.sum(sheet => sheet.plywood.price) }
  heading = Heading { shop_name: "Cabinet shop", contact: "", customer: "Ruiz", title: "Laundry" }
  body = QuoteBody { shop_name: heading.shop_name, contact: heading.contact, plan }
  quote = Quote {
    job_id,
    customer: heading.customer,
    title: heading.title,
    issued_by: "Owner",
    issued_at: Clock.now(),
    total: plan.total,
    sheet_count: plan.sheets.size,
    fingerprint: fingerprint_of(heading, plan),
  }

  restart_with(:first_quote(quote, body), id_of(owner, "owner"))
}
