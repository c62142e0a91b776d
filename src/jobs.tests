import test_tabs { css }
import server/scenarios { TestClient, anonymous }
import ../share/job { Quantity }
import ./cabinets
import ./estimates
import ./main { play }
import ./people
import ./starter_catalog
import ./templates
import ./helpers/accounts { invited, invited_with_id, signed_in }
import ./helpers/estimator {
  add_cabinets, add_job, add_kitchen, cabinet_in, edit_details, editing_details, issue_now,
  set_quantity, shown,
}
import ./helpers/owner { stock_shop }
import ./helpers/samples { sized }

fn customers(client: TestClient) -> List<Text> {
  client.send(Server.jobs.list()).map(job => job.customer)
}

test "an estimator has their own jobs, and an owner has everyone's" with scenarios {
  play(() => {
    (owner, ann, bo) = (signed_in("owner"), invited("ann"), invited("bo"))
    box = stock_shop(owner)
    _ = (add_kitchen(ann, box, "Ruiz"), add_kitchen(bo, box, "Okafor"))
    expect customers(ann) == ["Ruiz"] and customers(owner) == ["Ruiz", "Okafor"]
    expect customers(anonymous()) fails e and e.kind is :signed_out
  })
}

test "another estimator can't read, copy, change, take or delete a job" with scenarios {
  play(() => {
    (ann, (bo, bo_id)) = (invited("ann"), invited_with_id("bo"))
    id = add_kitchen(ann, stock_shop(signed_in("owner")))
    job = shown(ann, id)
    line = job.lines[0].line
    for reply in [
      bo.post_call(Server.estimates.of_job(id)),
      bo.post_call(Server.jobs.duplicate(id)),
      bo.post_call(editing_details(ann, id, _ => {})),
      bo.post_call(Server.jobs.delete(Seen.of(job.summary))),
      bo.post_call(Server.cabinets.add(id, cabinet_in(line))),
      bo.post_call(
        Server.cabinets.update(id, line.id, Edit.of(cabinet_in(line), cabinet_in(line)))
      ),
      bo.post_call(Server.cabinets.remove(id, Seen.of(line))),
    ] {
      expect reply.status() == 404
    }

    expect bo.send(Server.jobs.hand_over(id, bo_id)) fails e and e.kind is :forbidden
  })
}

test "an owner hands a job over, but only to someone who can sign in" with scenarios {
  play(() => {
    (owner, (ann, ann_id), (bo, bo_id)) =
      (signed_in("owner"), invited_with_id("ann"), invited_with_id("bo"))
    id = add_kitchen(ann, stock_shop(owner))
    owner.send(Server.jobs.hand_over(id, bo_id))
    expect customers(ann).is_empty() and customers(bo) == ["Ruiz"]

    owner.send(Server.people.set_disabled(ann_id, true))
    for nobody in [ann_id, "made-up"] {
      expect owner.send(Server.jobs.hand_over(id, nobody)) fails e and e.kind is :invalid
    }
  })
}

test "a copy belongs to whoever made it, has no quotes, and keeps a retired template"
    with scenarios {
  play(() => {
    (owner, ann) = (signed_in("owner"), invited("ann"))
    box = stock_shop(owner)
    id = add_kitchen(ann, box)
    _ = issue_now(ann, id)
    owner.send(Server.templates.set_retired(box, true))
    copied = shown(owner, owner.send(Server.jobs.duplicate(id)))
    expect copied.summary.estimator == "Owner" and customers(ann).size == 1
    expect copied.quotes.is_empty() and copied.offer?.total == 270
  })
}

test "a copy keeps all of a title that isn't in English" with scenarios {
  play(() => {
    owner = signed_in("owner")
    title = "Кухня и кладовая на втором этаже, вариант с островом"
    id = add_job(owner, title: title)
    expect shown(owner, owner.send(Server.jobs.duplicate(id))).details.title == "{title} (copy)"
  })
}

test "a job or a cabinet that has changed isn't removed from a screen that's behind"
    with scenarios {
  play(() => {
    (owner, ann) = (signed_in("owner"), invited("ann"))
    id = add_kitchen(ann, stock_shop(owner))
    stale = shown(ann, id)
    line = stale.lines[0].line
    set_quantity(owner, id, 9)
    expect ann.send(Server.cabinets.remove(id, Seen.of(line))) fails e
      and e.code == "changed_elsewhere"
    expect ann.send(Server.jobs.delete(Seen.of(stale.summary))) fails e
      and e.code == "changed_elsewhere"
    expect shown(ann, id).summary.cabinet_count == 9
  })
}

// ## Through the page

test "an owner copies a job, hands the copy over, and deletes the first" with scenarios, test_tabs {
  play(() => {
    (owner, (bo, bo_id)) = (signed_in("owner"), invited_with_id("bo"))
    id = add_kitchen(owner, stock_shop(owner))
    tab = owner.open_tab("/jobs/{id}")
    tab.click("More for this job")
    tab.click("Make a copy")
    tab.click("More for this job")
    tab.click("Hand over…")
    tab.type("To", bo_id)
    tab.click("Hand over")
    expect tab.is_visible("For Ruiz, by bo")
    expect bo.open_tab("/").texts(css("tbody tr > *"))[..5]
      == ["Ruiz", "Kitchen (copy)", "Mar 1, 2027", "Not quoted", "3"]

    tab.visit("/jobs/{id}")
    tab.click("More for this job")
    tab.click("Delete job")
    tab.click("Delete")
    expect tab.address() == "/" and tab.count(css("tbody tr")) == 1
  })
}

test "a long link in a job's notes stays on the screen" with scenarios, test_tabs {
  play(() => {
    owner = signed_in("owner")
    id = add_kitchen(owner, stock_shop(owner))
    edit_details(owner, id, job => { job.notes = "https://example.com/{"1aB2cD3e".repeat(25)}" })
    expect not owner.open_tab("/jobs/{id}").overflows_horizontally(css("html"))
  })
}

test "Jobs sorts by a job's own count of cabinets, and not by its quote's"
    with scenarios, test_tabs {
  play(() => {
    owner = signed_in("owner")
    owner.send(Server.starter_catalog.load())
    counts: List<(Quantity?, Quantity)> = [(1, 5), (9, 2), (none, 3), (none, 12)]
    for (quoted, today) in counts {
      id = add_job(owner)
      add_cabinets(owner, id, quoted else today, "Wall cabinet", sized(18, 30, 12))
      if quoted is not none { _ = issue_now(owner, id) }
      set_quantity(owner, id, today)
    }

    tab = owner.open_tab("/")
    tab.click(css("th button", text: "Cabinets"))
    expect tab.texts(css("tbody tr > :nth-last-child(2)"))
      == ["2 (9 quoted)", "3", "5 (1 quoted)", "12"]
  })
}
