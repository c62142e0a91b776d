// Issuing and reading quotes, through the page.
import calls { Edit }
import test_tabs { BrowserTab, css }
import server/scenarios { becomes_true, wait }
import ./main { play }
import ./helpers/accounts { invited, signed_in }
import ./helpers/estimator { add_kitchen, add_laundry, answering, issue_now, set_quantity }
import ./helpers/older_quote { issue_unsearched }
import ./helpers/owner { edit_template, set_price, stock_shop }
import ./helpers/page { drawn_on, key_of, table_rows }

with scenarios, test_tabs

fn drawings(tab: BrowserTab) -> List<List<Text>> {
  List.filled_by(tab.count(css("figure")), i => drawn_on(tab, i + 1))
}

fn figures(tab: BrowserTab) -> List<Text> {
  tab.texts(css(".charges small, .charges .number, .sum > *"))
}

const kitchen_figures: List<Text> = [
  "3 sheets at $80.00", "$240.00", "1 sheet at $30.00", "$30.00", "Total for 4 sheets", "$270.00",
]

test "a quote shows what was estimated, and still does after the owner's changes" {
  play(() => {
    (owner, ann) = (signed_in("owner"), invited("ann"))
    box = stock_shop(owner)
    tab = ann.open_tab("/jobs/{add_kitchen(ann, box)}")
    estimated = drawings(tab)
    tab.click("Issue quote")
    expect tab.is_visible("Issue a quote for $270.00?")
    tab.click("Issue")
    expect tab.address() == "/quotes/1001" and tab.is_visible("Issued Mar 1, 2027 by ann")
    expect tab.is_visible("Kitchen for Ruiz") and tab.has_text(css(".items"), "3 × Box")
    expect tab.texts(css(".items small")) == ["30 W × 36 H × 24 D"]
    expect figures(tab) == kitchen_figures and drawings(tab) == estimated and estimated.size == 4

    tab.click("Open the job")
    expect tab.is_visible("Nothing has changed since quote 1001.")
    set_price(owner, "Birch", 100)
    edit_template(owner, box, design => { design.panels[0].count = 4 })
    tab.reload()
    expect tab.is_visible(
      "The job or the catalog has changed since quote 1001, which stays at $270.00."
    )
    expect tab.texts(css(".total")) == ["$630.00"]

    tab.click("Issue a new quote")
    tab.click("Issue")
    expect tab.texts(css(".sum > *")) == ["Total for 7 sheets", "$630.00"]
    tab.click("Open the job")
    expect tab.texts(css(".history :is(a, strong, .badge)"))
      == ["Quote 1002", "$630.00", "Open", "Quote 1001", "$270.00", "Replaced"]
    tab.click("Quote 1001")
    expect figures(tab) == kitchen_figures and drawings(tab) == estimated
    expect tab.is_visible("This quote has been replaced by quote 1002.")
    expect not tab.is_visible("Mark accepted")
  })
}

test "a quote from before the search keeps its four sheets, and each has its key" {
  play(() => {
    owner = signed_in("owner")
    issue_unsearched(owner, add_laundry(owner))
    tab = owner.open_tab("/quotes/1001")
    expect tab.texts(css(".sum > *")) == ["Total for 4 sheets", "$390.00"]
    expect drawings(tab).map(it => it.size) == [16, 2, 3, 3]
    expect key_of(tab, 2) == ["1C Shelf, 2 at 13 3/8 × 10, 2 turned"]
    tab.click("Open the job")
    expect tab.texts(css(".total")) == ["$298.00"]
  })
}

test "a price that changes while the estimator is being asked isn't issued" {
  play(() => {
    (owner, ann) = (signed_in("owner"), invited("ann"))
    tab = ann.open_tab("/jobs/{add_kitchen(ann, stock_shop(owner))}")
    tab.click("Issue quote")
    set_price(owner, "Birch", 100)
    wait(each(0s, 20s))
    tab.click("Issue")
    expect tab.has_text(css("body"), "changed") and ann.send(Server.quotes.list()).is_empty()

    expect becomes_true(15s, () => tab.texts(css(".total")) == ["$330.00"])
    tab.click("Issue quote")
    expect tab.is_visible("Issue a quote for $330.00?")
    tab.click("Issue")
    expect tab.texts(css(".sum strong")) == ["$330.00"]
  })
}

test "a quote is issued once, whatever the network does" {
  play(() => {
    owner = signed_in("owner")
    tab = owner.open_tab("/jobs/{add_kitchen(owner, stock_shop(owner))}")
    tab.click("Issue quote")
    tab.set_network(each(:lost_request(1), :lost_reply(1), :repeat(5s)))
    tab.click("Issue")
    wait(45s)
    expect tab.address() == "/quotes/1001" and owner.send(Server.quotes.list()).size == 1
  })
}

test "the job's estimator records the answer, and another can't" {
  play(() => {
    (ann, bo) = (invited("ann"), invited("bo"))
    id = add_kitchen(ann, stock_shop(signed_in("owner")))
    address = "/quotes/{issue_now(ann, id)}"
    other = bo.open_tab(address)
    expect figures(other) == kitchen_figures
      and other.texts(css("main header :is(a, button)")) == ["Start a job from this", "Print"]

    tab = ann.open_tab(address)
    tab.click("Mark accepted")
    expect becomes_true(15s, () => other.texts(css("main .badge")) == ["Accepted"])
    set_quantity(ann, id, 1)
    tab.click("Open the job")
    expect tab.has_text(css(".standing"), "accepted quote 1001")
      and not tab.is_visible("Issue a new quote")
    tab.click("Quote 1001")
    tab.click("Reopen")
    expect tab.texts(css("main .badge")) == ["Open"]
  })
}

test "a Reopen that arrives late doesn't undo a newer acceptance" {
  play(() => {
    (owner, ann) = (signed_in("owner"), invited("ann"))
    number = issue_now(ann, add_kitchen(ann, stock_shop(owner)))
    office = owner.open_tab("/quotes/{number}")
    office.click("Mark accepted")
    tab = ann.open_tab("/quotes/{number}")
    tab.set_network(:late_request(20s))
    tab.click("Reopen")
    office.click("Reopen")
    office.click("Mark accepted")
    wait(40s)
    expect owner.send(Server.quotes.one(number)).summary.status is :accepted
  })
}

test "a job's notes stay off its quote, and its new title needs a new one" {
  play(() => {
    (ann, bo) = (invited("ann"), invited("bo"))
    id = add_kitchen(ann, stock_shop(signed_in("owner")))
    _ = issue_now(ann, id)
    tab = ann.open_tab("/jobs/{id}")
    tab.click("Edit details")
    tab.type("Notes, which aren't on the quote", "Slow to pay")
    tab.click("Save")
    expect tab.is_visible("Slow to pay") and tab.is_visible("Nothing has changed since quote 1001.")

    tab.click("Edit details")
    tab.type("Job", "Galley")
    tab.click("Save")
    tab.click("Issue a new quote")
    tab.click("Issue")
    other = bo.open_tab("/quotes/1002")
    expect other.is_visible("Galley for Ruiz") and not other.received_text().contains("Slow to pay")
    other.visit("/quotes/1001")
    expect other.is_visible("Kitchen for Ruiz")
  })
}

test "the lists show each quote, and count only a job's latest" {
  play(() => {
    owner = signed_in("owner")
    tab = owner.open_tab("/quotes")
    expect tab.texts(css(".stats dt + dd")) == ["$0.00", "$0.00", "$0.00"]

    box = stock_shop(owner)
    ids = ["Ruiz", "Okafor", "Lund", "Draft"].map(customer => add_kitchen(owner, box, customer))
    _ = (issue_now(owner, ids[0]), issue_now(owner, ids[1]))
    set_quantity(owner, ids[0], 1)
    _ = issue_now(owner, ids[0])
    owner.send(answering(owner, issue_now(owner, ids[2]), :accepted))
    tab.reload()
    expect tab.texts(css(".stats dd"))
      == ["$380.00", "2 quotes", "$270.00", "1 quote", "$0.00", "0 quotes"]
    expect table_rows(tab) == [
      "1004 | Lund | Kitchen | Owner | Mar 1, 2027 | Accepted | 4 | $270.00",
      "1003 | Ruiz | Kitchen | Owner | Mar 1, 2027 | Open | 2 | $110.00",
      "1002 | Okafor | Kitchen | Owner | Mar 1, 2027 | Open | 4 | $270.00",
      "1001 | Ruiz | Kitchen | Owner | Mar 1, 2027 | Replaced | 4 | $270.00",
    ]

    tab.type(css("input[type=search]"), "1002")
    expect becomes_true(2s, () => table_rows(tab).size == 1)
      and table_rows(tab)[0].contains("Okafor")

    tab.click("Jobs")
    expect table_rows(tab) == [
      "Ruiz | Kitchen | Owner | Mar 1, 2027 | Open | 1 | $110.00",
      "Draft | Kitchen | Owner | Mar 1, 2027 | Not quoted | 3 | –",
      "Lund | Kitchen | Owner | Mar 1, 2027 | Accepted | 3 | $270.00",
      "Okafor | Kitchen | Owner | Mar 1, 2027 | Open | 3 | $270.00",
    ]
  })
}
