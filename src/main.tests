// Scenes run the real main on a simulated network, disk and clock.
import calls { Seen }
import server/rules
import server/scenarios { kill, start }
import ../share/catalog { Dollars }
import ./jobs
import ./quotes { Status }
import ./quoting { Answer }
import ./state { Quote, QuoteBody }
import ./helpers/accounts { invited_with_id, signed_in }
import ./helpers/estimator { add_kitchen, answering, set_quantity, shown }
import ./helpers/owner { set_price, stock_shop }

// Starts the server and runs a scene. Put any settings that the server needs here, as in "LIMIT=5".
pub fn play(scene: fn()) {
  settings: [Str] = [
    "ADMIN_EMAIL=owner@example.com",
    "ADMIN_PASSWORD=a-password",
    "SMTP={scenarios.mail_relay_address("smtp")}",
    "MAIL_FROM=app@example.com",
    "SITE_URL=https://app.example",
  ]

  scenarios.run(main, settings: settings, scene)
}

// What an older release could have saved, and this one can't.
pub type OlderRows = no_senders | first_quote(Quote, QuoteBody)

// Stops the server, changes its store in this user's name, and starts it again.
pub fn restart_with(older: OlderRows, user_id: Str) {
  kill()
  scenarios.main_host().run_function(() => {
    var opened = saved_state_disk.open(database, state.store_options)
    operator = opened.operator()
    with saved_state.Store = edit opened {
      database.change(rules.no_caller(), (db, tx) => {
        tx.act_for(operator, user_id)
        match older {
          :no_senders => for id in db.invited_by.all().keys() { db.invited_by.remove(id) }
          :first_quote(quote, body) => {
            db.quotes.insert(1001, Quote { ..quote, issued_at: tx.now })
            db.quote_bodies.insert(1001, body)
          }
        }
      })
    }
  })

  start([])
}

// A plain model of quoting, written from NOTES.md. Ann starts with one job, and Bo with the other.
type Person = ann | bo | owner
type Job = ruiz | okafor

type Action =
  | issue(Person, Job)
  | answer(Person, Job, is_latest: Bool, Answer?)
  | resize(Job)
  | reprice
  | hand_over(Job)
  | restart

type Actions = List<Action> where it.size <= 24

data ModelJob { estimator: Person, is_large: Bool = true }
data ModelQuote { job: Job, is_large: Bool, birch: Dollars, answer: Answer? = none }
data Model { jobs: List<ModelJob>, birch: Dollars = 80, quotes: List<ModelQuote> = [] }

// Three boxes take three sheets of Birch, and one box takes one. Either takes a $30 sheet of
// Backer.
fn ModelQuote.total(self) -> Dollars {
  @birch * (if @is_large { 3 } else { 1 }) + 30
}

fn Model.latest(self, job: Job) -> Size? { @quotes.find_last_where(quote => quote.job == job) }

fn Model.may_change(self, person: Person, job: Job) -> Bool {
  person is :owner or @jobs[Int(job)].estimator == person
}

fn Model.status(self, at: Size) -> Status {
  if @latest(@quotes[at].job) != at { return :replaced }
  match @quotes[at].answer {
    none => :open
    some(:accepted) => :accepted
    some(:declined) => :declined
  }
}

// This and the next return whether it's allowed.
fn Model.issue(edit self, person: Person, job: Job) -> Bool {
  if not @may_change(person, job) { return false }
  quote = ModelQuote { job, is_large: @jobs[Int(job)].is_large, birch: @birch }
  if @latest(job) is some(at) {
    is_repeat = (@quotes[at].is_large, @quotes[at].birch) == (quote.is_large, quote.birch)
    if is_repeat or @status(at) is :accepted { return false }
  }

  @quotes.push(quote)
  true
}

fn Model.answer(edit self, person: Person, at: Size, answer: Answer?) -> Bool {
  if not @may_change(person, @quotes[at].job) or @status(at) is :replaced { return false }
  @quotes[at].answer = answer
  true
}

fn is_allowed(status: Int) -> Bool {
  expect status < 500
  status < 300
}

fn compare_with_model(actions: [Action]) {
  ((ann, ann_id), (bo, bo_id), owner) =
    (invited_with_id("ann"), invited_with_id("bo"), signed_in("owner"))
  box = stock_shop(owner)
  ids = [add_kitchen(ann, box, "Ruiz"), add_kitchen(bo, box, "Okafor")]
  clients = [ann, bo, copy owner]
  var model = Model { jobs: [ModelJob { estimator: :ann }, ModelJob { estimator: :bo }] }
  for action in actions {
    match action {
      :issue(person, job) => {
        call = Server.quoting.issue(Seen.of(shown(owner, ids[Int(job)]).offer else never))
        expect is_allowed(clients[Int(person)].post_call(call).status()) == model.issue(person, job)
      }
      :answer(person, job, is_latest, answer) => {
        first = model.quotes.find_where(quote => quote.job == job)
        at = (if is_latest { model.latest(job) } else { first }) else continue
        reply = clients[Int(person)].post_call(answering(owner, 1001 + at, answer))
        expect is_allowed(reply.status()) == model.answer(person, at, answer)
      }
      :resize(job) => {
        edit resized = model.jobs[Int(job)]
        resized.is_large = not resized.is_large
        set_quantity(
          clients[Int(resized.estimator)],
          ids[Int(job)],
          if resized.is_large { 3 } else { 1 },
        )
      }
      :reprice => {
        model.birch = if model.birch == 80 { 100 } else { 80 }
        set_price(owner, "Birch", model.birch)
      }
      :hand_over(job) => {
        edit handed = model.jobs[Int(job)]
        handed.estimator = if handed.estimator is :ann { :bo } else { :ann }
        owner.send(
          Server.jobs.hand_over(
            ids[Int(job)],
            if handed.estimator is :ann { ann_id } else { bo_id },
          )
        )
      }
      :restart => {
        kill()
        start([])
      }
    }

    expect clients[0].send(Server.quotes.list()).map(it => (it.number, it.status, it.total))
      == List.filled_by(
        model.quotes.size,
        at => (1001 + at, model.status(at), model.quotes[at].total()),
      )
  }
}

test "quoting agrees with a plain model" (actions: Actions) with scenarios {
  set_time_limit(2m)

  // Few drawn lists would get as far as a replaced quote by themselves.
  opening: List<Action> = [
    :issue(:ann, :ruiz), :resize(:ruiz), :issue(:ann, :ruiz), :issue(:bo, :okafor), :reprice,
  ]
  play(() => compare_with_model(opening + actions))
}
