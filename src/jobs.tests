import tasks
import server/scenarios { TestClient, anonymous, kill, start }
import ../share/job { Cabinet, max_lines }
import ../share/template { Template }
import ./account { joined }
import ./cabinets
import ./estimates
import ./main { play }
import ./people
import ./starter_catalog
import ./templates
import ./helpers/accounts { invited, signed_in }
import ./helpers/estimator {
  add_cabinets, add_filler, add_job, add_kitchen, cabinet_in, edit_loose, editing_details,
  issue_now, loose_in, set_quantity, shown,
}
import ./helpers/owner { stock_shop }
import ./helpers/samples { boxes, loose, sized }

fn customers(client: TestClient) -> List<Text> {
  client.send(Server.jobs.list()).map(job => job.customer)
}

test "an estimator has their own jobs, and an owner has everyone's" with scenarios {
  play(() => {
    (owner, ann, bo) = (signed_in("owner"), joined("ann"), joined("bo"))
    box = stock_shop(owner)
    _ = (add_kitchen(ann, box, "Ruiz"), add_kitchen(bo, box, "Okafor"))
    expect customers(ann) == ["Ruiz"] and customers(owner) == ["Ruiz", "Okafor"]
    expect customers(anonymous()) fails e and e.kind is :signed_out
  })
}

test "another estimator can't read, copy, change, take or delete a job" with scenarios {
  play(() => {
    (ann, (bo, bo_id)) = (joined("ann"), invited("bo"))
    id = add_kitchen(ann, stock_shop(signed_in("owner")))
    job = shown(ann, id)
    line = job.lines[0].line
    for reply in [
      bo.post_call(Server.estimates.of_job(id)),
      bo.post_call(Server.jobs.duplicate(id)),
      bo.post_call(editing_details(ann, id, _ => {})),
      bo.post_call(Server.jobs.delete(Seen.of(job.summary))),
      bo.post_call(Server.cabinets.add(id, cabinet_in(line))),
      bo.post_call(
        Server.cabinets.update(id, line.id, Edit.of(cabinet_in(line), cabinet_in(line)))
      ),
      bo.post_call(Server.cabinets.remove(id, Seen.of(line))),
    ] {
      expect reply.status() == 404
    }

    expect bo.send(Server.jobs.hand_over(id, bo_id)) fails e and e.kind is :forbidden
  })
}

test "an owner hands a job over, but only to someone who can sign in" with scenarios {
  play(() => {
    (owner, (ann, ann_id), (bo, bo_id)) = (signed_in("owner"), invited("ann"), invited("bo"))
    id = add_kitchen(ann, stock_shop(owner))
    owner.send(Server.jobs.hand_over(id, bo_id))
    expect customers(ann).is_empty() and customers(bo) == ["Ruiz"]

    owner.send(Server.people.set_disabled(ann_id, true))
    for nobody in [ann_id, "made-up"] {
      expect owner.send(Server.jobs.hand_over(id, nobody)) fails e and e.kind is :invalid
    }
  })
}

test "a retired template stays in its jobs, and can't be added to one" with scenarios {
  play(() => {
    owner = signed_in("owner")
    box = stock_shop(owner)
    id = add_kitchen(owner, box)
    owner.send(Server.templates.set_retired(box, true))
    line = shown(owner, id).lines[0].line
    expect owner.send(Server.cabinets.add(id, cabinet_in(line))) fails e
      and e.message == "“Box” has been retired. Choose another template."

    set_quantity(owner, id, 1)
    expect shown(owner, id).estimate is :priced(plan) and plan.panel_count() == 4
  })
}

test "a cabinet can't be changed to a template that's retired or isn't there" with scenarios {
  play(() => {
    owner = signed_in("owner")
    box = stock_shop(owner)
    id = add_kitchen(owner, box)
    crate = owner.send(Server.templates.add(Template {
      ..owner.send(Server.templates.one(box)).template,
      name: "Crate",
    }))

    owner.send(Server.templates.set_retired(crate, true))
    line = shown(owner, id).lines[0].line
    for template_id in [crate, "made-up"] {
      cabinet = Cabinet { ..cabinet_in(line), template_id }
      expect owner.send(
        Server.cabinets.update(id, line.id, Edit.of(cabinet_in(line), cabinet))
      ) fails e and e.kind is :invalid
      expect owner.send(Server.cabinets.add(id, cabinet)) fails e and e.kind is :invalid
    }
  })
}

test "a copy belongs to whoever made it, has no quotes, and keeps a retired template"
    with scenarios {
  play(() => {
    (owner, ann) = (signed_in("owner"), joined("ann"))
    box = stock_shop(owner)
    id = add_kitchen(ann, box)
    _ = issue_now(ann, id)
    owner.send(Server.templates.set_retired(box, true))
    copied = shown(owner, owner.send(Server.jobs.duplicate(id)))
    expect copied.summary.estimator == "Owner" and customers(ann).size == 1
    expect copied.quotes.is_empty() and copied.offer?.total == 270
  })
}

test "a copy keeps all of a title that isn't in English" with scenarios {
  play(() => {
    owner = signed_in("owner")
    title = "Кухня и кладовая на втором этаже, вариант с островом"
    id = add_job(owner, title: title)
    expect shown(owner, owner.send(Server.jobs.duplicate(id))).details.title == "{title} (copy)"
  })
}

test "a job or a cabinet that has changed isn't removed from a screen that's behind"
    with scenarios {
  play(() => {
    (owner, ann) = (signed_in("owner"), joined("ann"))
    id = add_kitchen(ann, stock_shop(owner))
    stale = shown(ann, id)
    line = stale.lines[0].line
    set_quantity(owner, id, 9)
    expect ann.send(Server.cabinets.remove(id, Seen.of(line))) fails e
      and e.code == "changed_elsewhere"
    expect ann.send(Server.jobs.delete(Seen.of(stale.summary))) fails e
      and e.code == "changed_elsewhere"
    expect shown(ann, id).summary.cabinet_count == 9
  })
}

test "a cabinet is added once, even if it's sent again after the server is killed" with scenarios {
  play(() => {
    owner = signed_in("owner")
    box = stock_shop(owner)
    id = add_kitchen(owner, box)
    adding = Server.cabinets.add(id, boxes(1, sized(18, 30, 12), box))
    same_call = owner.with_header("idempotency-key", "k1")
    same_call.send(adding)
    kill()
    start([])
    same_call.send(adding)
    expect shown(owner, id).lines.size == 2
  })
}

test "an estimator and an owner add cabinets at the same moment, and none is lost" with scenarios {
  play(() => {
    simulate(only: [], () => {
      people = [signed_in("owner"), joined("ann")]
      box = stock_shop(people[0])
      id = add_kitchen(people[1], box)
      _ = tasks.map_index(4, i => {
        people[i % 2].post_call(Server.cabinets.add(id, boxes(1, sized(10 + i, 30, 12), box)))
      })

      expect shown(people[1], id).summary.cabinet_count == 7
    })
  })
}

test "a job that's full takes no more cabinets" with scenarios {
  set_time_limit(2m)
  play(() => {
    owner = signed_in("owner")
    box = stock_shop(owner)
    id = add_kitchen(owner, box)
    adding = Server.cabinets.add(id, boxes(1, sized(18, 30, 12), box))
    for _ in 1..max_lines { owner.send(adding) }
    expect owner.send(adding) fails e
      and e.message.starts_with("A job can list 200 cabinets and loose panels.")
  })
}

// ## Loose panels

test "only a job's estimator or an owner adds, changes or removes a loose panel" with scenarios {
  play(() => {
    (owner, ann, bo) = (signed_in("owner"), joined("ann"), joined("bo"))
    id = add_kitchen(ann, stock_shop(owner))
    add_filler(ann, id)
    edit_loose(owner, id, 1, filler => { filler.quantity = 2 })
    line = shown(ann, id).lines[1].line
    for reply in [
      bo.post_call(Server.cabinets.add_loose(id, loose_in(line))),
      bo.post_call(
        Server.cabinets.update_loose(id, line.id, Edit.of(loose_in(line), loose_in(line)))
      ),
      bo.post_call(Server.cabinets.remove(id, Seen.of(line))),
    ] {
      expect reply.status() == 404
    }

    expect loose_in(line).quantity == 2 and shown(ann, id).summary.cabinet_count == 3
  })
}

test "a loose panel needs a plywood that exists, and a line keeps its kind" with scenarios {
  play(() => {
    owner = signed_in("owner")
    id = add_kitchen(owner, stock_shop(owner))
    add_filler(owner, id)
    gone = "That plywood has been removed. Choose another."
    expect owner.send(Server.cabinets.add_loose(id, loose("Filler", 30, 3, "gone"))) fails e
      and e.message == gone
    expect edit_loose(owner, id, 1, filler => { filler.plywood_id = "gone" }) fails e
      and e.message == gone

    lines = shown(owner, id).lines.map(it => it.line)
    (box, filler) = (cabinet_in(lines[0]), loose_in(lines[1]))
    expect owner.send(Server.cabinets.update(id, lines[1].id, Edit.of(box, box))) fails e
      and e.kind is :invalid
    expect owner.send(
      Server.cabinets.update_loose(id, lines[0].id, Edit.of(filler, filler))
    ) fails e and e.kind is :invalid
  })
}

test "a loose panel counts toward the 2,000, and a row that's left out doesn't" with scenarios {
  set_time_limit(2m)
  play(() => {
    owner = signed_in("owner")
    owner.send(Server.starter_catalog.load())
    id = add_job(owner, "Hotel", "Every room")
    for quantity in [99, 99, 52] {
      add_cabinets(owner, id, quantity, "Door base", sized(24, 30, 24))
    }

    expect shown(owner, id).estimate is :priced(plan) and plan.panel_count() == 2_000
    add_filler(owner, id)
    expect shown(owner, id).estimate
      == :unpriced("This job has 2,001 panels. Split it into jobs of up to 2,000.")
  })
}

test "a loose panel is one of a job's 200 lines" with scenarios {
  set_time_limit(2m)
  play(() => {
    owner = signed_in("owner")
    box = stock_shop(owner)
    id = add_kitchen(owner, box)
    adding = Server.cabinets.add(id, boxes(1, sized(18, 30, 12), box))
    for _ in 1..199 { owner.send(adding) }
    add_filler(owner, id)
    expect owner.send(adding) fails e and e.message.starts_with("A job can list 200")
    expect add_filler(owner, id) fails e and e.message.starts_with("A job can list 200")
  })
}
