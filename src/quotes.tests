// Issuing and reading quotes, through the page.
import calls { Edit }
import test_tabs { BrowserTab, css }
import server/scenarios { TestClient, becomes_true, wait }
import ../share/catalog { Price, Shop }
import ../share/inches { inch }
import ../share/job { Quantity }
import ./account { joined }
import ./estimates { fingerprint_of }
import ./jobs
import ./main { play, restart_with }
import ./packing { unsearched }
import ./plywood
import ./shop
import ./helpers/accounts { id_of, invited, signed_in }
import ./helpers/estimator {
  add_cabinets, add_filler, add_kitchen, add_laundry, add_starter_job, answering, edit_details,
  edit_loose, issue_now, remove_line, set_quantity, shown,
}
import ./helpers/owner { edit_template, set_price, stock_shop }
import ./helpers/page { drawn_on, key_of, table_rows }
import ./helpers/samples { four_by_eight, less, sized }

with scenarios, test_tabs

fn drawings(tab: BrowserTab) -> List<List<Text>> {
  List.filled_by(tab.count(css("figure")), i => drawn_on(tab, i + 1))
}

fn figures(tab: BrowserTab) -> List<Text> {
  tab.texts(css(".charges small, .charges .number, .sum > *"))
}

const kitchen_figures: List<Text> = [
  "3 sheets at $80.00", "$240.00", "1 sheet at $30.00", "$30.00", "Total for 4 sheets", "$270.00",
]

test "a quote shows what was estimated, and still does after the owner's changes" {
  play(() => {
    (owner, ann) = (signed_in("owner"), joined("ann"))
    box = stock_shop(owner)
    tab = ann.open_tab("/jobs/{add_kitchen(ann, box)}")
    estimated = drawings(tab)
    tab.click("Issue quote")
    expect tab.is_visible("Issue a quote for $270.00?")
    tab.click("Issue")
    expect tab.address() == "/quotes/1001" and tab.is_visible("Issued Mar 1, 2027 by ann")
    expect tab.is_visible("Kitchen for Ruiz") and tab.has_text(css(".items"), "3 × Box")
    expect tab.texts(css(".items small")) == ["30 W × 36 H × 24 D"]
    expect figures(tab) == kitchen_figures and drawings(tab) == estimated and estimated.size == 4

    tab.click("Open the job")
    expect tab.is_visible("Nothing has changed since quote 1001.")
    set_price(owner, "Birch", 100)
    edit_template(owner, box, design => { design.panels[0].count = 4 })
    tab.reload()
    expect tab.is_visible(
      "The job or the catalog has changed since quote 1001, which stays at $270.00."
    )
    expect tab.texts(css(".total")) == ["$630.00"]

    tab.click("Issue a new quote")
    tab.click("Issue")
    expect tab.texts(css(".sum > *")) == ["Total for 7 sheets", "$630.00"]
    tab.click("Open the job")
    expect tab.texts(css(".history :is(a, strong, .badge)"))
      == ["Quote 1002", "$630.00", "Open", "Quote 1001", "$270.00", "Replaced"]
    tab.click("Quote 1001")
    expect figures(tab) == kitchen_figures and drawings(tab) == estimated
    expect tab.is_visible("This quote has been replaced by quote 1002.")
    expect not tab.is_visible("Mark accepted")
  })
}

// Saves quote 1001 for the job, with its first plywood laid out as it was before there was a
// search.
fn issue_unsearched(owner: TestClient, job_id: Str) {
  :priced(today) = shown(owner, job_id).estimate else never
  maple = today.sheets[0].placements.map(placed => placed.panel)
  sheets = unsearched(maple, today.saw) + today.sheets[1..]
  plan = Plan { ..today, sheets, total: sheets.sum(sheet => sheet.plywood.price) }
  body = state.QuoteBody { shop_name: "Cabinet shop", contact: "", plan }
  quote = Quote {
    job_id,
    customer: "Ruiz",
    title: "Laundry",
    issued_by: "Owner",
    issued_at: Clock.now(),
    total: plan.total,
    sheet_count: plan.sheets.size,
    fingerprint: fingerprint_of([body.shop_name, body.contact, "Ruiz", "Laundry"], plan),
  }

  restart_with(:first_quote(quote, body), id_of(owner, "owner"))
}

test "a quote from before the search keeps its four sheets, and each has its key" {
  play(() => {
    owner = signed_in("owner")
    issue_unsearched(owner, add_laundry(owner))
    tab = owner.open_tab("/quotes/1001")
    expect tab.texts(css(".sum > *")) == ["Total for 4 sheets", "$390.00"]
    expect drawings(tab).map(it => it.size) == [16, 2, 3, 3]
    expect key_of(tab, 2) == ["1C Shelf, 2 at 13 3/8 × 10, 2 turned"]
    tab.click("Open the job")
    expect tab.texts(css(".total")) == ["$298.00"]
  })
}

// A build from before there were loose panels gave this fingerprint. If it moves, every job that's
// been quoted says that it has changed.
test "a job that an earlier release quoted still has the same fingerprint" {
  play(() => {
    owner = signed_in("owner")
    offer = shown(owner, add_laundry(owner)).offer else never
    expect offer.total == 298
    expect offer.fingerprint == "e430eaa54b03950cc5366e6b88a75de558df23245f405f0c0b8e294e0f1372d8"
  })
}

test "a price that changes while the estimator is being asked isn't issued" {
  play(() => {
    (owner, ann) = (signed_in("owner"), joined("ann"))
    tab = ann.open_tab("/jobs/{add_kitchen(ann, stock_shop(owner))}")
    tab.click("Issue quote")
    set_price(owner, "Birch", 100)
    wait(each(0s, 20s))
    tab.click("Issue")
    expect tab.has_text(css("body"), "changed") and ann.send(Server.quotes.list()).is_empty()

    expect becomes_true(15s, () => tab.texts(css(".total")) == ["$330.00"])
    tab.click("Issue quote")
    expect tab.is_visible("Issue a quote for $330.00?")
    tab.click("Issue")
    expect tab.texts(css(".sum strong")) == ["$330.00"]
  })
}

test "a quote is issued once, whatever the network does" {
  play(() => {
    owner = signed_in("owner")
    tab = owner.open_tab("/jobs/{add_kitchen(owner, stock_shop(owner))}")
    tab.click("Issue quote")
    tab.set_network(each(:lost_request(1), :lost_reply(1), :repeat(5s)))
    tab.click("Issue")
    wait(45s)
    expect tab.address() == "/quotes/1001" and owner.send(Server.quotes.list()).size == 1
  })
}

test "the job's estimator records the answer, and another can't" {
  play(() => {
    (ann, bo) = (joined("ann"), joined("bo"))
    id = add_kitchen(ann, stock_shop(signed_in("owner")))
    address = "/quotes/{issue_now(ann, id)}"
    other = bo.open_tab(address)
    expect figures(other) == kitchen_figures
      and other.texts(css("main header :is(a, button)")) == ["Start a job from this", "Print"]

    tab = ann.open_tab(address)
    tab.click("Mark accepted")
    expect becomes_true(15s, () => other.texts(css("main .badge")) == ["Accepted"])
    set_quantity(ann, id, 1)
    tab.click("Open the job")
    expect tab.has_text(css(".standing"), "accepted quote 1001")
      and not tab.is_visible("Issue a new quote")
    tab.click("Quote 1001")
    tab.click("Reopen")
    expect tab.texts(css("main .badge")) == ["Open"]
  })
}

test "a Reopen that arrives late doesn't undo a newer acceptance" {
  play(() => {
    (owner, ann) = (signed_in("owner"), joined("ann"))
    number = issue_now(ann, add_kitchen(ann, stock_shop(owner)))
    office = owner.open_tab("/quotes/{number}")
    office.click("Mark accepted")
    tab = ann.open_tab("/quotes/{number}")
    tab.set_network(:late_request(20s))
    tab.click("Reopen")
    office.click("Reopen")
    office.click("Mark accepted")
    wait(40s)
    expect owner.send(Server.quotes.one(number)).summary.status is :accepted
  })
}

test "a job's notes stay off its quote, and its new title needs a new one" {
  play(() => {
    (ann, bo) = (joined("ann"), joined("bo"))
    id = add_kitchen(ann, stock_shop(signed_in("owner")))
    _ = issue_now(ann, id)
    tab = ann.open_tab("/jobs/{id}")
    tab.click("Edit details")
    tab.type("Notes, which aren't on the quote", "Slow to pay")
    tab.click("Save")
    expect tab.is_visible("Slow to pay") and tab.is_visible("Nothing has changed since quote 1001.")

    tab.click("Edit details")
    tab.type("Job", "Galley")
    tab.click("Save")
    tab.click("Issue a new quote")
    tab.click("Issue")
    other = bo.open_tab("/quotes/1002")
    expect other.is_visible("Galley for Ruiz") and not other.received_text().contains("Slow to pay")
    other.visit("/quotes/1001")
    expect other.is_visible("Kitchen for Ruiz")
  })
}

test "the lists show each quote, and count only a job's latest" {
  play(() => {
    owner = signed_in("owner")
    tab = owner.open_tab("/quotes")
    expect tab.texts(css(".stats dt + dd")) == ["$0.00", "$0.00", "$0.00"]

    box = stock_shop(owner)
    ids = ["Ruiz", "Okafor", "Lund", "Draft"].map(customer => add_kitchen(owner, box, customer))
    _ = (issue_now(owner, ids[0]), issue_now(owner, ids[1]))
    set_quantity(owner, ids[0], 1)
    _ = issue_now(owner, ids[0])
    owner.send(answering(owner, issue_now(owner, ids[2]), :accepted))
    tab.reload()
    expect tab.texts(css(".stats dd"))
      == ["$380.00", "2 quotes", "$270.00", "1 quote", "$0.00", "0 quotes"]
    expect table_rows(tab) == [
      "1004 | Lund | Kitchen | Owner | Mar 1, 2027 | Accepted | 4 | $270.00",
      "1003 | Ruiz | Kitchen | Owner | Mar 1, 2027 | Open | 2 | $110.00",
      "1002 | Okafor | Kitchen | Owner | Mar 1, 2027 | Open | 4 | $270.00",
      "1001 | Ruiz | Kitchen | Owner | Mar 1, 2027 | Replaced | 4 | $270.00",
    ]

    tab.type(css("input[type=search]"), "1002")
    expect becomes_true(2s, () => table_rows(tab).size == 1)
      and table_rows(tab)[0].contains("Okafor")

    tab.click("Jobs")
    expect table_rows(tab) == [
      "Ruiz | Kitchen | Owner | Mar 1, 2027 | Open | 1 | $110.00",
      "Draft | Kitchen | Owner | Mar 1, 2027 | Not quoted | 3 | –",
      "Lund | Kitchen | Owner | Mar 1, 2027 | Accepted | 3 | $270.00",
      "Okafor | Kitchen | Owner | Mar 1, 2027 | Open | 3 | $270.00",
    ]
  })
}

// ## Starting a job

test "one press opens a new job, from a quote in any state and for anyone" {
  play(() => {
    (owner, ann) = (signed_in("owner"), joined("ann"))
    id = add_kitchen(ann, stock_shop(owner))
    number = issue_now(ann, id)
    match each(Status.all) {
      :open => {}
      :accepted => ann.send(answering(ann, number, :accepted))
      :declined => ann.send(answering(ann, number, :declined))
      :replaced => {
        set_quantity(ann, id, 1)
        _ = issue_now(ann, id)
      }
    }

    for (client, name) in [(ann, "ann"), (owner, "Owner"), (joined("bo"), "bo")] {
      tab = client.open_tab("/quotes/{number}")
      tab.click("Start a job from this")
      expect tab.texts(css("main header hgroup > *")) == ["Kitchen (copy)", "For Ruiz, by {name}"]
      expect tab.texts(css(".cabinets strong, .total")) == ["3 × Box", "$270.00"]
      expect tab.count(css(".history")) == 0 and tab.is_visible("Issue quote")
    }
  })
}

test "a job starts from an older release's quote, by a button that isn't printed" {
  play(() => {
    owner = signed_in("owner")
    issue_unsearched(owner, add_laundry(owner))
    tab = owner.open_tab("/quotes/1001")
    tab.resize(375, 800)
    expect not tab.overflows_horizontally(css("html"))
    tab.set_printing(true)
    expect tab.is_visible("Laundry for Ruiz") and not tab.is_visible("Start a job from this")
    tab.set_printing(false)
    tab.click("Start a job from this")
    expect tab.texts(css(".cabinets :is(strong, small), .total"))
      == ["3 × Wall cabinet", "15 W × 36 H × 12 D", "$298.00"]
  })
}

test "a quote's page says why no job was started" {
  play(() => {
    owner = signed_in("owner")
    box = stock_shop(owner)
    tab = owner.open_tab("/quotes/{issue_now(owner, add_kitchen(owner, box))}")
    edit_template(owner, box, design => { design.name = "Crate" })
    tab.click("Start a job from this")
    reason = "No job was started. Line 1 needs a template named “Box”, and there's none now."
    expect tab.is_visible(reason) and tab.is_visible("Kitchen for Ruiz")
    tab.set_printing(true)
    expect not tab.is_visible(reason)
  })
}

test "a job is started once, whatever the network does, and even by a double click" {
  play(() => {
    owner = signed_in("owner")
    tab = owner.open_tab("/quotes/{issue_now(owner, add_kitchen(owner, stock_shop(owner)))}")
    tab.set_network(each(:ok, :lost_request(1), :lost_reply(1), :repeat(5s)))
    tab.double_click("Start a job from this")
    wait(45s)
    expect tab.is_visible("Kitchen (copy)") and owner.send(Server.jobs.list()).size == 2
  })
}

test "a second press while the new job's screen is loading starts no other" {
  play(() => {
    owner = signed_in("owner")
    tab = owner.open_tab("/quotes/{issue_now(owner, add_kitchen(owner, stock_shop(owner)))}")
    tab.set_network(:late_request(3s), only: "/_calls/estimates/of_job")
    tab.click("Start a job from this")
    wait(1s)
    tab.click("Start a job from this")
    wait(10s)
    expect tab.is_visible("Kitchen (copy)") and owner.send(Server.jobs.list()).size == 2
  })
}

// ## A job that has changed since its quote

fn notices(tab: BrowserTab) -> List<Text> { tab.texts(css("main > .alert")) }

fn notices_for(client: TestClient, number: Int) -> List<Text> {
  notices(client.open_tab("/quotes/{number}"))
}

fn costs_today(price: Str) -> Text {
  "Something has changed since this quote was issued. The job costs {price} today."
}

const has_no_price =
  "Something has changed since this quote was issued. The job has no price today."

// The status, the cabinets and the price in Jobs, for someone who has one job.
fn in_jobs(client: TestClient) -> Text {
  client.open_tab("/").texts(css("tbody tr > :nth-last-child(-n + 3)")).join(" | ")
}

test "a quote says that its job has grown, to those who may open the job, and can be accepted" {
  play(() => {
    (owner, ann, bo) = (signed_in("owner"), joined("ann"), joined("bo"))
    id = add_starter_job(ann, "Wall cabinet", sized(18, 30, 12), title: "Laundry")
    tab = ann.open_tab("/quotes/{issue_now(ann, id)}")
    before = bo.open_tab("/quotes/1001").screen()
    expect notices(tab).is_empty() and in_jobs(ann) == "Open | 1 | $298.00"

    add_cabinets(ann, id, 4, "Tall pantry", sized(18, 84, 24))
    grown = [costs_today("$1,262.00")]
    expect becomes_true(15s, () => notices(tab) == grown) and notices_for(owner, 1001) == grown
    other = bo.open_tab("/quotes/1001")
    expect other.screen() == before and not other.received_text().contains("\"total\":1262")
    tab.set_printing(true)
    expect notices(tab).is_empty() and tab.is_visible("Laundry for Ruiz")
    tab.set_printing(false)

    tab.click("Mark accepted")
    expect tab.texts(css("main .badge, .sum strong")) == ["Accepted", "$298.00"]
    expect notices(tab) == grown and in_jobs(ann) == "Accepted | 5 (1 quoted) | $298.00"

    remove_line(ann, id, 1)
    expect becomes_true(15s, () => notices(tab).is_empty())
    expect in_jobs(ann) == "Accepted | 1 | $298.00"
  })
}

test "a latest quote tells of a change that leaves the price, or leaves none" {
  play(() => {
    owner = signed_in("owner")
    id = add_starter_job(owner, "Wall cabinet", sized(18, 30, 12), title: "Laundry")
    _ = issue_now(owner, id)
    set_quantity(owner, id, 2)
    expect in_jobs(owner) == "Open | 2 (1 quoted) | $298.00"

    set_quantity(owner, id, 1)
    add_filler(owner, id)
    expect in_jobs(owner) == "Open | 1 | $298.00"
    expect notices_for(owner, 1001) == [costs_today("$298.00")]
    edit_loose(owner, id, 1, filler => { filler.length = inch * 100 })
    expect notices_for(owner, 1001) == [has_no_price]

    edit_loose(owner, id, 1, filler => { filler.length = inch * 30 })
    expect notices_for(owner, issue_now(owner, id)).is_empty()
    expect notices_for(owner, 1001) == ["This quote has been replaced by quote 1002."]
    expect in_jobs(owner) == "Open | 1 | $298.00"
  })
}

// Each of the first six changes what a quote would show, and is undone by doing it again.
type Step =
  | quantity
  | filler
  | uncuttable
  | title
  | price
  | letterhead
  | notes
  | unused_price
  | hand_over
  | decline
  | issue

type Steps = List<Step> where it.size <= 8

// What a quote issued today would show, by a plain model.
data Quotable {
  cabinets: Quantity = 3,
  has_filler: Bool = false,
  can_be_cut: Bool = true,
  title: Text = "Kitchen",
  birch: Price = 80,
  contact: Text = "",
}

// Three boxes take three sheets of Birch and one takes one, with room for a filler in either case.
fn Quotable.notices(self, quoted: Quotable) -> List<Text> {
  if self == quoted { return [] }
  if @can_be_cut { [costs_today("${@birch * @cabinets + 30}")] } else { [has_no_price] }
}

test "a latest quote says just when a new one would differ, and only to those who may open the job" (
  steps: Steps,
) {
  set_time_limit(2m)
  play(() => {
    (owner, people) = (signed_in("owner"), [invited("ann"), invited("bo")])
    box = stock_shop(owner)
    _ = owner.send(Server.plywood.add(four_by_eight("Spare", 50)))
    id = add_kitchen(people[0].0, box)
    var number = issue_now(owner, id), today = Quotable {}, quoted = Quotable {}, estimator = 0
    for step in steps {
      match step {
        :quantity => {
          today.cabinets = if today.cabinets == 3 { 1 } else { 3 }
          set_quantity(owner, id, today.cabinets)
        }
        :filler => {
          today.has_filler = not today.has_filler
          if today.has_filler { add_filler(owner, id) } else { remove_line(owner, id, 1) }
        }
        :uncuttable => {
          today.can_be_cut = not today.can_be_cut
          side = if today.can_be_cut { less(:height) } else { :fixed(inch * 100) }
          edit_template(owner, box, design => { design.panels[0].length = side })
        }
        :title => {
          today.title = if today.title == "Kitchen" { "Galley" } else { "Kitchen" }
          edit_details(owner, id, job => { job.title = today.title })
        }
        :price => {
          today.birch = if today.birch == 80 { 100 } else { 80 }
          set_price(owner, "Birch", today.birch)
        }
        :letterhead => {
          was = Shop { contact: today.contact }
          today.contact = if today.contact.is_empty() { "Mill Road" } else { "" }
          _ = owner.send(Server.shop.update(Edit.of(was, Shop { contact: today.contact })))
        }
        :notes => edit_details(owner, id, job => { job.notes = "{job.notes}!" })
        :unused_price => set_price(owner, "Spare", 60)
        :hand_over => {
          estimator = 1 - estimator
          owner.send(Server.jobs.hand_over(id, people[estimator].1))
        }
        :decline => owner.send(answering(owner, number, :declined))
        :issue => if today.can_be_cut and today != quoted {
          (number, quoted) = (issue_now(owner, id), copy today)
        }
      }
    }

    (insider, outsider) = (people[estimator].0, people[1 - estimator].0)
    expect notices_for(insider, number) == today.notices(quoted)
    expect notices_for(owner, number) == today.notices(quoted)
    expect notices_for(outsider, number).is_empty()
    if number > 1001 {
      expect notices_for(insider, 1001) == ["This quote has been replaced by quote {number}."]
    }

    both = if today.cabinets == quoted.cabinets { "" } else { " ({quoted.cabinets} quoted)" }
    expect in_jobs(insider).contains("| {today.cabinets}{both} |")
  })
}
