// What a job costs today, and whether that's still what its quote says.
import calls { Edit }
import test_tabs { BrowserTab, css }
import server/scenarios { TestClient, becomes_true }
import ../share/catalog { Price, Shop }
import ../share/inches { inch }
import ../share/job { Quantity }
import ./account
import ./main { play }
import ./plywood
import ./shop
import ./starter_catalog
import ./templates
import ./helpers/accounts { invited, invited_with_id, signed_in }
import ./helpers/estimator {
  add_cabinets, add_filler, add_job, add_kitchen, add_starter_job, answering, edit_details,
  edit_loose, issue_now, remove_line, set_quantity,
}
import ./helpers/owner { edit_template, set_price, stock_shop, template_named }
import ./helpers/page { price_today }
import ./helpers/samples { four_by_eight, less, sized }

test "an open job follows the owner's new price" with scenarios, test_tabs {
  play(() => {
    (owner, ann) = (signed_in("owner"), invited("ann"))
    tab = ann.open_tab("/jobs/{add_kitchen(ann, stock_shop(owner))}")
    set_price(owner, "Birch", 100)
    expect becomes_true(15s, () => price_today(tab) == "$330.00")
  })
}

// ## A job that has changed since its quote

fn notices(tab: BrowserTab) -> List<Text> { tab.texts(css("main > .alert")) }

fn notices_for(client: TestClient, number: Int) -> List<Text> {
  notices(client.open_tab("/quotes/{number}"))
}

fn costs_today(price: Str) -> Text {
  "Something has changed since this quote was issued. The job costs {price} today."
}

const has_no_price =
  "Something has changed since this quote was issued. The job has no price today."

// The status, the cabinets and the price in Jobs, for someone who has one job.
fn in_jobs(client: TestClient) -> Text {
  client.open_tab("/").texts(css("tbody tr > :nth-last-child(-n + 3)")).join(" | ")
}

test "a quote says that its job has grown, to those who may open the job, and can be accepted"
    with scenarios, test_tabs {
  play(() => {
    (owner, ann, bo) = (signed_in("owner"), invited("ann"), invited("bo"))
    id = add_starter_job(ann, "Wall cabinet", sized(18, 30, 12), title: "Laundry")
    tab = ann.open_tab("/quotes/{issue_now(ann, id)}")
    before = bo.open_tab("/quotes/1001").screen()
    expect notices(tab).is_empty() and in_jobs(ann) == "Open | 1 | $298.00"

    add_cabinets(ann, id, 4, "Tall pantry", sized(18, 84, 24))
    grown = [costs_today("$1,262.00")]
    expect becomes_true(15s, () => notices(tab) == grown) and notices_for(owner, 1001) == grown
    other = bo.open_tab("/quotes/1001")
    expect other.screen() == before and not other.received_text().contains("\"total\":1262")
    tab.set_printing(true)
    expect notices(tab).is_empty() and tab.is_visible("Laundry for Ruiz")
    tab.set_printing(false)

    tab.click("Mark accepted")
    expect tab.texts(css("main .badge, .sum strong")) == ["Accepted", "$298.00"]
    expect notices(tab) == grown and in_jobs(ann) == "Accepted | 5 (1 quoted) | $298.00"

    remove_line(ann, id, 1)
    expect becomes_true(15s, () => notices(tab).is_empty())
    expect in_jobs(ann) == "Accepted | 1 | $298.00"
  })
}

test "a latest quote tells of a change that leaves the price, or leaves none"
    with scenarios, test_tabs {
  play(() => {
    owner = signed_in("owner")
    id = add_starter_job(owner, "Wall cabinet", sized(18, 30, 12))
    _ = issue_now(owner, id)
    set_quantity(owner, id, 2)
    expect in_jobs(owner) == "Open | 2 (1 quoted) | $298.00"

    set_quantity(owner, id, 1)
    add_filler(owner, id)
    expect in_jobs(owner) == "Open | 1 | $298.00"
    expect notices_for(owner, 1001) == [costs_today("$298.00")]
    edit_loose(owner, id, 1, filler => { filler.length = inch * 100 })
    expect notices_for(owner, 1001) == [has_no_price]

    edit_loose(owner, id, 1, filler => { filler.length = inch * 30 })
    expect notices_for(owner, issue_now(owner, id)).is_empty()
    expect notices_for(owner, 1001) == ["This quote has been replaced by quote 1002."]
    expect in_jobs(owner) == "Open | 1 | $298.00"
  })
}

test "a template's new name is a change until it's undone, and retiring it isn't one"
    with scenarios, test_tabs {
  play(() => {
    (owner, ann) = (signed_in("owner"), invited("ann"))
    id = add_starter_job(ann, "Wall cabinet", sized(18, 30, 12))
    wall = template_named(owner, "Wall cabinet")
    expect issue_now(ann, id) == 1001 and in_jobs(ann) == "Open | 1 | $298.00"
    owner.send(Server.templates.set_retired(wall, true))
    _ = ann.send(Server.account.rename(Edit.of("ann", "Ann Lee")))
    (job, quote) = (ann.open_tab("/jobs/{id}"), ann.open_tab("/quotes/1001"))
    before = (job.screen(), quote.screen())
    expect job.is_visible("Nothing has changed since quote 1001.") and notices(quote).is_empty()
    expect issue_now(ann, id) fails e
      and e.message == "Quote 1001 already has this layout and price."

    edit_template(owner, wall, design => { design.name = "Upper" })
    expect becomes_true(15s, () => job.is_visible("Issue a new quote"))
    expect becomes_true(15s, () => notices(quote) == [costs_today("$298.00")])

    edit_template(owner, wall, design => { design.name = "Wall cabinet" })
    expect becomes_true(15s, () => (job.screen(), quote.screen()) == before)
  })
}

test "a quote of one loose panel has no cabinets, whatever its job gains or loses"
    with scenarios, test_tabs {
  play(() => {
    owner = signed_in("owner")
    owner.send(Server.starter_catalog.load())
    id = add_job(owner)
    add_filler(owner, id)
    number = issue_now(owner, id)
    add_cabinets(owner, id, 1, "Wall cabinet", sized(18, 30, 12))
    expect in_jobs(owner) == "Open | 1 (0 quoted) | $92.00"
    expect notices_for(owner, number) == [costs_today("$298.00")]

    for _ in 0..2 { remove_line(owner, id, 0) }
    expect in_jobs(owner) == "Open | 0 | $92.00" and notices_for(owner, number) == [has_no_price]
  })
}

// Each of the first six changes what a quote would show, and is undone by doing it again.
type Step =
  | quantity
  | filler
  | uncuttable
  | title
  | price
  | letterhead
  | notes
  | unused_price
  | hand_over
  | decline
  | issue

type Steps = List<Step> where it.size <= 8

// What a quote issued today would show, by a plain model.
data Quotable {
  cabinets: Quantity = 3,
  has_filler: Bool = false,
  can_be_cut: Bool = true,
  title: Text = "Kitchen",
  birch: Price = 80,
  contact: Text = "",
}

// Three boxes take three sheets of Birch and one takes one, with room for a filler in either case.
fn Quotable.notices(self, quoted: Quotable) -> List<Text> {
  if self == quoted { return [] }
  if @can_be_cut { [costs_today("${@birch * @cabinets + 30}")] } else { [has_no_price] }
}

test "a latest quote says just when a new one would differ, and only to those who may open the job" (
  steps: Steps,
) with scenarios, test_tabs {
  set_time_limit(2m)
  play(() => {
    (owner, people) = (signed_in("owner"), [invited_with_id("ann"), invited_with_id("bo")])
    box = stock_shop(owner)
    _ = owner.send(Server.plywood.add(four_by_eight("Spare", 50)))
    id = add_kitchen(people[0].0, box)
    var number = issue_now(owner, id), today = Quotable {}, quoted = Quotable {}, estimator = 0
    for step in steps {
      match step {
        :quantity => {
          today.cabinets = if today.cabinets == 3 { 1 } else { 3 }
          set_quantity(owner, id, today.cabinets)
        }
        :filler => {
          today.has_filler = not today.has_filler
          if today.has_filler { add_filler(owner, id) } else { remove_line(owner, id, 1) }
        }
        :uncuttable => {
          today.can_be_cut = not today.can_be_cut
          side = if today.can_be_cut { less(:height) } else { :fixed(inch * 100) }
          edit_template(owner, box, design => { design.panels[0].length = side })
        }
        :title => {
          today.title = if today.title == "Kitchen" { "Galley" } else { "Kitchen" }
          edit_details(owner, id, job => { job.title = today.title })
        }
        :price => {
          today.birch = if today.birch == 80 { 100 } else { 80 }
          set_price(owner, "Birch", today.birch)
        }
        :letterhead => {
          was = Shop { contact: today.contact }
          today.contact = if today.contact.is_empty() { "Mill Road" } else { "" }
          _ = owner.send(Server.shop.update(Edit.of(was, Shop { contact: today.contact })))
        }
        :notes => edit_details(owner, id, job => { job.notes = "{job.notes}!" })
        :unused_price => set_price(owner, "Spare", 60)
        :hand_over => {
          estimator = 1 - estimator
          owner.send(Server.jobs.hand_over(id, people[estimator].1))
        }
        :decline => owner.send(answering(owner, number, :declined))
        :issue => if today.can_be_cut and today != quoted {
          (number, quoted) = (issue_now(owner, id), copy today)
        }
      }
    }

    (insider, outsider) = (people[estimator].0, people[1 - estimator].0)
    expect notices_for(insider, number) == today.notices(quoted)
    expect notices_for(owner, number) == today.notices(quoted)
    expect notices_for(outsider, number).is_empty()
    if number > 1001 {
      expect notices_for(insider, 1001) == ["This quote has been replaced by quote {number}."]
    }

    both = if today.cabinets == quoted.cabinets { "" } else { " ({quoted.cabinets} quoted)" }
    expect in_jobs(insider).contains("| {today.cabinets}{both} |")
  })
}
