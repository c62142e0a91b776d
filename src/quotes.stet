// Reading issued quotes, which everyone in the shop may do. Nothing here looks at the catalog.
import calls
import fields
import server/backend { User }
import ../share/catalog { Dollars }
import ../share/plan { Plan }
import ./access
import ./state { Quote, State }

// Only a job's latest quote stands, and the rest are replaced.
pub type Status = open | accepted | declined | replaced

// What someone who records an answer has seen.
pub data Standing { number: Int, status: Status, revision: Int }

pub data ListedQuote {
  key number: Int,
  status: Status,
  customer: Text,
  title: Text,
  issued_by: Text,
  issued_at: Moment,
  sheet_count: Int,
  total: Dollars,
}

pub ListedQuote is fields.Fields

// `job_id` is none unless the user may open the job, and so record an answer.
pub data ShownQuote {
  summary: ListedQuote,
  standing: Standing,
  shop_name: Text,
  contact: Text,
  plan: Plan,
  latest_number: Int,
  job_id: Text?,
}

pub fn find(db: State, number: Int) -> Quote {
  db.quotes.get(number) else fail calls.not_found("There's no quote with that number.")
}

fn latest_number(db: State, quote: Quote) -> Int {
  (db.latest_quote(quote.job_id) else panic("its job has at least this quote")).0
}

// A quote reads as replaced just when its job has a later one, and otherwise as it was answered.
spec fn is_status_of(status: Status, number: Int, db: State) -> Bool {
  (status is :replaced) == db.is_replaced(number) and match status {
    :open => db.answers.row(number) is none
    :accepted => db.answers.row(number) == some(:accepted)
    :declined => db.answers.row(number) == some(:declined)
    :replaced => true
  }
}

spec fn is_standing_of(shown: Standing, number: Int, db: State) -> Bool {
  (shown.number, shown.revision) == (number, db.answer_revision(number))
    and is_status_of(shown.status, number, db)
}

pub fn standing(db: State, number: Int, quote: Quote) -> Standing {
  proved require db.quotes.row(number) == quote
  claim is_standing_of(result, number, db)

  status: Status = match db.answers.get(number) {
    _ if latest_number(db, quote) != number => :replaced
    some(:accepted) => :accepted
    some(:declined) => :declined
    none => :open
  }

  Standing { number, status, revision: db.answer_revision(number) }
}

spec fn is_as_saved(shown: ListedQuote, number: Int, db: State) -> Bool {
  saved = db.quotes.row(number) else return false
  shown.number == number
    and (shown.customer, shown.title) == (saved.customer, saved.title)
    and (shown.issued_by, shown.issued_at) == (saved.issued_by, saved.issued_at)
    and (shown.sheet_count, shown.total) == (saved.sheet_count, saved.total)
    and is_status_of(shown.status, number, db)
}

pub fn listed(db: State, number: Int, quote: Quote) -> ListedQuote {
  proved require db.quotes.row(number) == quote
  claim is_as_saved(result, number, db)

  Quote { customer, title, issued_by, issued_at, sheet_count, total, .. } = quote
  status = standing(db, number, quote).status
  ListedQuote { number, status, customer, title, issued_by, issued_at, sheet_count, total }
}

pub fn of_job(db: State, job_id: Str) -> List<ListedQuote> {
  oldest_first = db.quotes.all_with_key(it => it.job, job_id)
  oldest_first.reversed().map(row => listed(db, row.key(), row.value()))
}

export query list(_user: User, db: State) -> List<ListedQuote> {
  db.quotes.all().map(row => listed(db, row.key(), row.value()))
}

export query one(user: User, db: State, number: Int) -> ShownQuote {
  // Anyone in the shop gets any quote, just as it was saved.
  claim succeeds == (db.quotes.row(number) is not none)
  claim if succeeds {
    is_as_saved(result.summary, number, db)
      and is_standing_of(result.standing, number, db)
      and db.quote_bodies.row(number) is some(body)
      and (result.shop_name, result.contact, result.plan)
        == (body.shop_name, body.contact, body.plan)
  }

  quote = find(db, number)
  body = db.quote_bodies.get(number) else panic("a quote is saved with its body")
  ShownQuote {
    summary: listed(db, number, quote),
    standing: standing(db, number, quote),
    shop_name: body.shop_name,
    contact: body.contact,
    plan: body.plan,
    latest_number: latest_number(db, quote),
    job_id: if access.may_open_job_of(db, user, quote) { quote.job_id } else { none },
  }
}
