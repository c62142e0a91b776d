import tasks
import server/scenarios { TestClient, anonymous, kill, start }
import ../share/job { Cabinet, Line, Quantity, max_lines }
import ../share/template { Template }
import ./account { joined, signed_in }
import ./estimates { ShownJob }
import ./estimating { boxes }
import ./main { play }
import ./people { invited }
import ./quoting { issue_now }
import ./templates { sized, stock_shop }
import ./cabinets

// Three boxes, which take three sheets of Birch at $80 and one of Backer at $30. Returns its id.
pub fn add_kitchen(estimator: TestClient, template_id: Str, customer: Str = "Ruiz") -> Text {
  id = estimator.send(Server.jobs.add(JobDetails { customer, title: "Kitchen" }))
  estimator.send(Server.cabinets.add(id, boxes(3, sized(30, 36, 24), template_id)))
  id
}

pub fn shown(client: TestClient, id: Str) -> ShownJob { client.send(Server.estimates.of_job(id)) }

pub fn cabinet_in(line: Line) -> Cabinet {
  :cabinet(cabinet) = line.entry else panic("that's a loose panel")
  cabinet
}

// Changes how many there are of a job's first cabinet.
pub fn set_quantity(client: TestClient, id: Str, quantity: Quantity) {
  line = shown(client, id).lines[0].line
  change = Edit.of(cabinet_in(line), Cabinet { ..cabinet_in(line), quantity })
  _ = client.send(Server.cabinets.update(id, line.id, change))
}

fn customers(client: TestClient) -> List<Text> {
  client.send(Server.jobs.list()).map(job => job.customer)
}

test "an estimator has their own jobs, and an owner has everyone's" with scenarios {
  play(() => {
    (owner, ann, bo) = (signed_in("owner"), joined("ann"), joined("bo"))
    box = stock_shop(owner)
    _ = (add_kitchen(ann, box, "Ruiz"), add_kitchen(bo, box, "Okafor"))
    expect customers(ann) == ["Ruiz"] and customers(owner) == ["Ruiz", "Okafor"]
    expect customers(anonymous()) fails e and e.kind is :signed_out
  })
}

test "another estimator can't read, copy, change, take or delete a job" with scenarios {
  play(() => {
    (ann, (bo, bo_id)) = (joined("ann"), invited("bo"))
    id = add_kitchen(ann, stock_shop(signed_in("owner")))
    job = shown(ann, id)
    line = job.lines[0].line
    for reply in [
      bo.post_call(Server.estimates.of_job(id)),
      bo.post_call(Server.jobs.duplicate(id)),
      bo.post_call(Server.jobs.update(id, Edit.of(job.details, job.details))),
      bo.post_call(Server.jobs.delete(Seen.of(job.summary))),
      bo.post_call(Server.cabinets.add(id, cabinet_in(line))),
      bo.post_call(
        Server.cabinets.update(id, line.id, Edit.of(cabinet_in(line), cabinet_in(line)))
      ),
      bo.post_call(Server.cabinets.remove(id, Seen.of(line))),
    ] {
      expect reply.status() == 404
    }

    expect bo.send(Server.jobs.hand_over(id, bo_id)) fails e and e.kind is :forbidden
  })
}

test "an owner hands a job over, but only to someone who can sign in" with scenarios {
  play(() => {
    (owner, (ann, ann_id), (bo, bo_id)) = (signed_in("owner"), invited("ann"), invited("bo"))
    id = add_kitchen(ann, stock_shop(owner))
    owner.send(Server.jobs.hand_over(id, bo_id))
    expect customers(ann).is_empty() and customers(bo) == ["Ruiz"]

    owner.send(Server.people.set_disabled(ann_id, true))
    for nobody in [ann_id, "made-up"] {
      expect owner.send(Server.jobs.hand_over(id, nobody)) fails e and e.kind is :invalid
    }
  })
}

test "a retired template stays in its jobs, and can't be added to one" with scenarios {
  play(() => {
    owner = signed_in("owner")
    box = stock_shop(owner)
    id = add_kitchen(owner, box)
    owner.send(Server.templates.set_retired(box, true))
    line = shown(owner, id).lines[0].line
    expect owner.send(Server.cabinets.add(id, cabinet_in(line))) fails e
      and e.message == "“Box” has been retired. Choose another template."

    set_quantity(owner, id, 1)
    expect shown(owner, id).estimate is :priced(plan) and plan.panel_count() == 4
  })
}

test "a cabinet can't be changed to a template that's retired or isn't there" with scenarios {
  play(() => {
    owner = signed_in("owner")
    box = stock_shop(owner)
    id = add_kitchen(owner, box)
    crate = owner.send(Server.templates.add(Template {
      ..owner.send(Server.templates.one(box)).template,
      name: "Crate",
    }))

    owner.send(Server.templates.set_retired(crate, true))
    line = shown(owner, id).lines[0].line
    for template_id in [crate, "made-up"] {
      cabinet = Cabinet { ..cabinet_in(line), template_id }
      expect owner.send(
        Server.cabinets.update(id, line.id, Edit.of(cabinet_in(line), cabinet))
      ) fails e and e.kind is :invalid
      expect owner.send(Server.cabinets.add(id, cabinet)) fails e and e.kind is :invalid
    }
  })
}

test "a copy belongs to whoever made it, has no quotes, and keeps a retired template"
    with scenarios {
  play(() => {
    (owner, ann) = (signed_in("owner"), joined("ann"))
    box = stock_shop(owner)
    id = add_kitchen(ann, box)
    _ = issue_now(ann, id)
    owner.send(Server.templates.set_retired(box, true))
    copied = shown(owner, owner.send(Server.jobs.duplicate(id)))
    expect copied.summary.estimator == "Owner" and customers(ann).size == 1
    expect copied.quotes.is_empty() and copied.offer?.total == 270
  })
}

test "a copy keeps all of a title that isn't in English" with scenarios {
  play(() => {
    owner = signed_in("owner")
    title = "Кухня и кладовая на втором этаже, вариант с островом"
    id = owner.send(Server.jobs.add(JobDetails { customer: "Ruiz", title }))
    expect shown(owner, owner.send(Server.jobs.duplicate(id))).details.title == "{title} (copy)"
  })
}

test "a job or a cabinet that has changed isn't removed from a screen that's behind"
    with scenarios {
  play(() => {
    (owner, ann) = (signed_in("owner"), joined("ann"))
    id = add_kitchen(ann, stock_shop(owner))
    stale = shown(ann, id)
    line = stale.lines[0].line
    set_quantity(owner, id, 9)
    expect ann.send(Server.cabinets.remove(id, Seen.of(line))) fails e
      and e.code == "changed_elsewhere"
    expect ann.send(Server.jobs.delete(Seen.of(stale.summary))) fails e
      and e.code == "changed_elsewhere"
    expect shown(ann, id).summary.cabinet_count == 9
  })
}

test "a cabinet is added once, even if it's sent again after the server is killed" with scenarios {
  play(() => {
    owner = signed_in("owner")
    box = stock_shop(owner)
    id = add_kitchen(owner, box)
    adding = Server.cabinets.add(id, boxes(1, sized(18, 30, 12), box))
    same_call = owner.with_header("idempotency-key", "k1")
    same_call.send(adding)
    kill()
    start([])
    same_call.send(adding)
    expect shown(owner, id).lines.size == 2
  })
}

test "an estimator and an owner add cabinets at the same moment, and none is lost" with scenarios {
  play(() => {
    simulate(only: [], () => {
      people = [signed_in("owner"), joined("ann")]
      box = stock_shop(people[0])
      id = add_kitchen(people[1], box)
      _ = tasks.map_index(4, i => {
        people[i % 2].post_call(Server.cabinets.add(id, boxes(1, sized(10 + i, 30, 12), box)))
      })

      expect shown(people[1], id).summary.cabinet_count == 7
    })
  })
}

test "a job that's full takes no more cabinets" with scenarios {
  set_time_limit(2m)
  play(() => {
    owner = signed_in("owner")
    box = stock_shop(owner)
    id = add_kitchen(owner, box)
    adding = Server.cabinets.add(id, boxes(1, sized(18, 30, 12), box))
    for _ in 1..max_lines { owner.send(adding) }
    expect owner.send(adding) fails e and e.message.starts_with("A job can list 200 cabinets.")
  })
}
