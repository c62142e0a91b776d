// What an estimator does to a job and its quotes.
import calls { Edit, ExportCall, Seen }
import test_tabs { BrowserTab }
import server/scenarios { TestClient }
import ../../share/job { Cabinet, JobDetails, Line, LoosePanel, Quantity }
import ../../share/template { CabinetSize }
import ../cabinets
import ../estimates { ShownJob }
import ../jobs
import ../plywood
import ../quotes
import ../quoting { Answer }
import ../starter_catalog
import ./accounts { signed_in }
import ./owner { stock_shop, template_named }
import ./samples { boxes, loose, sized }

// Each of the next four adds a job, and returns its id. This one has no lines.
pub fn add_job(estimator: TestClient, customer: Str = "Ruiz", title: Str = "Kitchen") -> Text {
  estimator.send(Server.jobs.add(JobDetails { customer, title }))
}

// Three boxes, which take three sheets of Birch at $80 and one of Backer at $30.
pub fn add_kitchen(estimator: TestClient, template_id: Str, customer: Str = "Ruiz") -> Text {
  id = add_job(estimator, customer)
  estimator.send(Server.cabinets.add(id, boxes(3, sized(30, 36, 24), template_id)))
  id
}

// Loads the starter set, and gives the job one line, of its template of that name.
pub fn add_starter_job(
  estimator: TestClient,
  template: Str,
  size: CabinetSize,
  quantity: Quantity = 1,
  title: Str = "Kitchen",
) -> Text {
  signed_in("owner").send(Server.starter_catalog.load())
  id = add_job(estimator, title: title)
  add_cabinets(estimator, id, quantity, template, size)
  id
}

// Three narrow wall cabinets, which cost $298, and took a sheet more before there was a search.
pub fn add_laundry(estimator: TestClient) -> Text {
  add_starter_job(estimator, "Wall cabinet", sized(15, 36, 12), quantity: 3, title: "Laundry")
}

pub fn shown(client: TestClient, id: Str) -> ShownJob { client.send(Server.estimates.of_job(id)) }

// The call that changes the job's details from how they're shown now.
pub fn editing_details(
  client: TestClient,
  id: Str,
  change: fn(edit JobDetails),
) -> ExportCall<JobDetails> {
  saved = shown(client, id).details
  var edited = copy saved
  change(edit edited)
  Server.jobs.update(id, Edit.of(saved, edited))
}

pub fn edit_details(client: TestClient, id: Str, change: fn(edit JobDetails)) {
  _ = client.send(editing_details(client, id, change))
}

// Stocks the shop, and opens the page of the owner's kitchen.
pub fn open_kitchen() -> BrowserTab {
  owner = signed_in("owner")
  owner.open_tab("/jobs/{add_kitchen(owner, stock_shop(owner))}")
}

// ## Its lines

pub fn cabinet_in(line: Line) -> Cabinet {
  :cabinet(cabinet) = line.entry else panic("that's a loose panel")
  cabinet
}

pub fn loose_in(line: Line) -> LoosePanel {
  :loose(panel) = line.entry else panic("that's a cabinet")
  panel
}

// `template` is its name.
pub fn add_cabinets(
  client: TestClient,
  id: Str,
  quantity: Quantity,
  template: Str,
  size: CabinetSize,
) {
  client.send(Server.cabinets.add(id, boxes(quantity, size, template_named(client, template))))
}

// Changes how many there are of a job's first cabinet.
pub fn set_quantity(client: TestClient, id: Str, quantity: Quantity) {
  line = shown(client, id).lines[0].line
  change = Edit.of(cabinet_in(line), Cabinet { ..cabinet_in(line), quantity })
  _ = client.send(Server.cabinets.update(id, line.id, change))
}

// Adds a line of one 30 × 3 filler, in the shop's first plywood.
pub fn add_filler(client: TestClient, id: Str) {
  plywood_id = copy client.send(Server.plywood.list())[0].id
  client.send(Server.cabinets.add_loose(id, loose("Filler", 30, 3, plywood_id)))
}

pub fn edit_loose(client: TestClient, id: Str, position: Size, change: fn(edit LoosePanel)) {
  line = shown(client, id).lines[position].line
  var edited = loose_in(line)
  change(edit edited)
  _ = client.send(Server.cabinets.update_loose(id, line.id, Edit.of(loose_in(line), edited)))
}

pub fn remove_line(client: TestClient, id: Str, position: Size) {
  client.send(Server.cabinets.remove(id, Seen.of(shown(client, id).lines[position].line)))
}

// ## Its quotes

// The call that issues the job as it's shown now.
pub fn issuing(client: TestClient, job_id: Str) -> ExportCall<Int> {
  Server.quoting.issue(Seen.of(shown(client, job_id).offer else panic("it has no price")))
}

pub fn issue_now(client: TestClient, job_id: Str) -> Int { client.send(issuing(client, job_id)) }

// The call that answers the quote as it's shown now.
pub fn answering(client: TestClient, number: Int, answer: Answer?) -> ExportCall<()> {
  Server.quoting.set_answer(Seen.of(client.send(Server.quotes.one(number)).standing), answer)
}
