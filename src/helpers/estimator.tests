// What an estimator does to a job and its quotes.
import calls { Edit, ExportCall, Seen }
import server/scenarios { TestClient }
import ../../share/job { Cabinet, JobDetails, Line, LoosePanel, Quantity }
import ../cabinets
import ../estimates { ShownJob }
import ../jobs
import ../plywood
import ../quotes
import ../quoting { Answer }
import ./samples { boxes, loose, sized }

// Three boxes, which take three sheets of Birch at $80 and one of Backer at $30. Returns its id.
pub fn add_kitchen(estimator: TestClient, template_id: Str, customer: Str = "Ruiz") -> Text {
  id = estimator.send(Server.jobs.add(JobDetails { customer, title: "Kitchen" }))
  estimator.send(Server.cabinets.add(id, boxes(3, sized(30, 36, 24), template_id)))
  id
}

pub fn shown(client: TestClient, id: Str) -> ShownJob { client.send(Server.estimates.of_job(id)) }

pub fn cabinet_in(line: Line) -> Cabinet {
  :cabinet(cabinet) = line.entry else panic("that's a loose panel")
  cabinet
}

pub fn loose_in(line: Line) -> LoosePanel {
  :loose(panel) = line.entry else panic("that's a cabinet")
  panel
}

// Changes how many there are of a job's first cabinet.
pub fn set_quantity(client: TestClient, id: Str, quantity: Quantity) {
  line = shown(client, id).lines[0].line
  change = Edit.of(cabinet_in(line), Cabinet { ..cabinet_in(line), quantity })
  _ = client.send(Server.cabinets.update(id, line.id, change))
}

// Adds a line of one 30 × 3 filler, in the shop's first plywood.
pub fn add_filler(client: TestClient, id: Str) {
  plywood_id = copy client.send(Server.plywood.list())[0].id
  client.send(Server.cabinets.add_loose(id, loose("Filler", 30, 3, plywood_id)))
}

pub fn edit_loose(client: TestClient, id: Str, position: Size, change: fn(edit LoosePanel)) {
  line = shown(client, id).lines[position].line
  var edited = loose_in(line)
  change(edit edited)
  _ = client.send(Server.cabinets.update_loose(id, line.id, Edit.of(loose_in(line), edited)))
}

// The call that issues the job as it's shown now.
pub fn issuing(client: TestClient, job_id: Str) -> ExportCall<Int> {
  Server.quoting.issue(Seen.of(shown(client, job_id).offer else panic("it has no price")))
}

pub fn issue_now(client: TestClient, job_id: Str) -> Int { client.send(issuing(client, job_id)) }

// The call that answers the quote as it's shown now.
pub fn answering(client: TestClient, number: Int, answer: Answer?) -> ExportCall<()> {
  Server.quoting.set_answer(Seen.of(client.send(Server.quotes.one(number)).standing), answer)
}
