// Runs random histories through the server's routes, and compares each reply with the model's
// answer.
import json { Json }
import random { Rng }
import tasks
import server/scenarios { kill, start, TestClient }
import ./bulletin { Bulletin, Gearbox, Number, Part }
import ./combination { Combination }
import ./compliance { Counts, Outstanding }
import ./model { fleet_size }
import ./model_checks { check_effect, check_plan, check_urgent_plan, check_verdict }
import ./model_inputs { any_combination, any_drafts, any_gearbox, any_of_many_parts, some_of }
import ./plans { Plan }
import ./samples { operator_of }
import ./scenes {
  add_draft, add_operator, add_unit, hire, proposal_of, publish_during, record_work, with_server,
}
import ./trial { Effect, Verdict }

data TriedDraft is Json { effect: Effect, unknown_parts: List<Part>, nothing_to_remove: List<Int> }
data Report is Json { verdict: Verdict, drafts: List<TriedDraft> }
data UnitReply is Json { serial: Int, parts: List<Part>, done: List<Number>, plan: Plan }

// Tries the drafts, and then asks to publish them. Returns whether they were published.
fn propose(
  chief: TestClient,
  history: [Bulletin],
  drafts: [Bulletin],
  forbidden: [Combination],
  fleet: [Gearbox],
) -> Bool {
  ids = drafts.map(draft => add_draft(chief, draft))
  report = json.decode<Report>(chief.get("/trial?draft={ids.join("&draft=")}").body)
  check_verdict(report.verdict, history, drafts, forbidden, fleet)
  for at, draft in drafts {
    check_effect(report.drafts[at].effect, history + drafts[..at], draft, fleet)
    expect report.drafts[at].unknown_parts == model.unknown_parts(history, forbidden, fleet, draft)
    expect report.drafts[at].nothing_to_remove
      == model.nothing_to_remove(report.verdict, history + drafts, forbidden, fleet, draft)
  }

  reply = chief.post("/publications", proposal_of(ids))
  if report.verdict is :passed {
    expect reply.json_at("published") == json.encode(drafts.map(draft => draft.number))
  } else {
    expect reply.status() == 409 and reply.json_at("verdict") == json.encode(report.verdict)
  }

  report.verdict is :passed
}

fn check_unit(body: Str, history: [Bulletin], forbidden: [Combination], gearbox: Gearbox) {
  unit = json.decode<UnitReply>(body)
  expect unit.serial == gearbox.serial
  expect Set.of(unit.parts) == gearbox.parts and Set.of(unit.done) == gearbox.done
  check_plan(unit.plan, history, forbidden, gearbox)
}

// Follows `next` to the end. `visible` is the units that the client may see.
fn check_compliance(
  client: TestClient,
  limit: Int,
  history: [Bulletin],
  forbidden: [Combination],
  visible: [Gearbox],
  bulletin: Bulletin,
) {
  path = "/bulletins/{bulletin.number}/compliance?limit={limit}"
  if model.current(history, bulletin.number) != bulletin {
    expect client.get(path).text_at("error") == "replaced"
    return
  }

  expected = visible.filter_map(gearbox => {
    due = model.owed(history, gearbox)
    at = try due.find(bulletin)
    Outstanding {
      serial: gearbox.serial,
      operator: operator_of(gearbox),
      held: at >= model.stages(history, forbidden, gearbox).size - 1,
      waits_for: model.first_wait(history, forbidden, due, at),
    }
  })

  counts = Counts {
    done: visible.count(
      each => model.includes(bulletin.serials, each.serial) and each.done.has(bulletin.number)
    ),
    credited: visible.count(each => model.is_credited(bulletin, each)),
    outstanding: expected.size,
    overdue: if model.is_late(bulletin) { expected.size } else { 0 },
  }

  var from = ""
  for start in 0..max(expected.size, 1) by limit {
    page = json.decode<compliance.Report>(client.get("{path}&from={from}").body)
    expect page.counts == counts and page.items == expected[start..].first_items(limit)
    expect (page.next is none) == (start + limit >= expected.size)
    from = page.next else break
  }
}

// Asks to record some bulletin's work, which is most often one that's due.
fn try_work(
  edit rng: Rng,
  owner: TestClient,
  history: [Bulletin],
  forbidden: [Combination],
  edit gearbox: Gearbox,
) {
  (due, ready_count) =
    (model.owed(history, gearbox), model.stages(history, forbidden, gearbox).size - 1)
  chosen = (if rng.chance(0.7) { rng.choice(due) } else { rng.choice(history) }) else return
  reply = record_work(owner, gearbox.serial, chosen.number)
  if model.refusal_of(history, forbidden, due, ready_count, chosen) is some(refusal) {
    expect reply.status() == 409 and reply.text_at("error") == refusal.name
  } else {
    gearbox = model.after_work(gearbox, chosen)
    check_unit(reply.body, history, forbidden, gearbox)
  }
}

test "the server agrees with the model" (seed: u64) with scenarios {
  set_time_limit(2m)
  with_server(() => {
    (chief, owners) = (hire("cho", :chief_engineer), [add_operator("north"), add_operator("south")])
    var rng = random.new(seed), history = List<Bulletin>(), forbidden = List<Combination>()
    var fleet = List.filled_by(fleet_size, serial => any_gearbox(edit rng, serial, []))
    for each in fleet {
      add_unit(chief, each.serial, operator_of(each), each.parts.map(part => "{part}"))
    }

    for _ in 0..8 {
      drafts = any_drafts(edit rng, history)
      if propose(chief, history, drafts, forbidden, fleet) { history.extend(drafts) }
      if rng.chance(0.2) {
        combination = any_combination(edit rng)
        expect chief.post("/forbidden", json.encode(combination)).status() == 201
        forbidden.push(combination)
      }

      for edit gearbox in fleet {
        if rng.chance(0.5) {
          try_work(edit rng, owners[gearbox.serial % 2], history, forbidden, edit gearbox)
        }
      }

      if rng.chance(0.1) {
        kill()
        start([])
      }

      pages = owners.map(owner => owner.get("/units"))
      urgent_pages = owners.map(owner => owner.get("/units?order=deadline"))
      expect pages.sum(page => page.int_at("items.size")) == fleet_size
      for gearbox in fleet {
        (side, item) = (gearbox.serial % 2, "items.{gearbox.serial / 2}")
        check_unit(pages[side].json_at(item), history, forbidden, gearbox)
        plan = json.decode<Plan>(pages[side].json_at("{item}.plan"))
        urgent = json.decode<Plan>(urgent_pages[side].json_at("{item}.plan"))
        check_urgent_plan(urgent, plan, history, forbidden, gearbox)
      }

      for bulletin in some_of(edit rng, history, 2) {
        (limit, side) = (1 + rng.below(3), rng.below(2))
        own = fleet.filter(each => each.serial % 2 == side)
        check_compliance(chief, limit, history, forbidden, fleet, bulletin)
        check_compliance(owners[side], limit, history, forbidden, own, bulletin)
      }
    }
  })
}

test "a trial lists just the parts that the records don't know" (seed: u64) with scenarios {
  set_time_limit(2m)
  with_server(() => {
    chief = hire("cho", :chief_engineer)
    for name in ["north", "south"] { _ = add_operator(name) }
    var rng = random.new(seed), history = List<Bulletin>()
    var forbidden = List<Combination>(), fleet = List<Gearbox>()
    for serial in 0..fleet_size {
      gearbox = Gearbox { serial, parts: Set.of(any_of_many_parts(edit rng, 3)), done: Set() }
      add_unit(chief, serial, operator_of(gearbox), gearbox.parts.map(part => "{part}"))
      if rng.chance(0.3) { _ = chief.delete("/units/{serial}") } else { fleet.push(gearbox) }

      combination = Combination { parts: any_of_many_parts(edit rng, 3), reason: "They fret" }
      id = chief.post("/forbidden", json.encode(combination)).text_at("id")
      if rng.chance(0.3) {
        _ = chief.delete("/forbidden/{id}")
      } else {
        forbidden.push(combination)
      }

      var drafts = any_drafts(edit rng, history)
      for edit draft in drafts {
        draft.removes = any_of_many_parts(edit rng, rng.below(8))
        draft.fits = any_of_many_parts(edit rng, rng.below(8))
      }

      if propose(chief, history, drafts, forbidden, fleet) { history.extend(drafts) }
    }
  })
}

// While units change during the trial

data UnitWrite { method: Text, path: Text, body: Text = "", status: Int }
data Refusal is Json { verdict: Verdict }

// Returns a request that records, corrects, removes or works on one unit, and changes `record` to
// match. A record is none while there's no unit with that serial.
fn any_write(
  edit rng: Rng,
  chief: TestClient,
  history: [Bulletin],
  forbidden: [Combination],
  serial: Int,
  edit record: Gearbox?,
) -> UnitWrite {
  (path, was) = ("/units/{serial}", record.take())
  if was is some(gearbox) {
    if rng.chance(0.3) { return UnitWrite { method: "DELETE", path, status: 204 } }
    if rng.chance(0.6) and model.stages(history, forbidden, gearbox).get(1) is some(worked) {
      record = worked
      body = json.object().put("bulletin", model.owed(history, gearbox)[0].number).finish()
      return UnitWrite { method: "POST", path: "{path}/work", body, status: 200 }
    }
  }

  now = any_gearbox(edit rng, serial, history)
  record = now
  fields = json.object()
    .put("operator", operator_of(now))
    .put("parts", now.parts.keys())
    .put("done", now.done.keys())
  if was is none {
    return UnitWrite {
      method: "POST",
      path: "/units",
      body: fields.put("serial", serial).finish(),
      status: 201,
    }
  }

  body = fields.put("version", chief.get(path).text_at("version")).finish()
  UnitWrite { method: "PUT", path, body, status: 200 }
}

test "a publication is judged on the units as they stand when it's saved" (seed: u64)
    with scenarios {
  set_time_limit(2m)
  with_server(() => {
    chief = hire("cho", :chief_engineer)
    for name in ["north", "south"] { _ = add_operator(name) }
    var rng = random.new(seed), history = List<Bulletin>()
    var records = List<Gearbox?>.filled(fleet_size, none)
    forbidden = List.filled_by(2, _ => any_combination(edit rng))
    for each in forbidden {
      expect chief.post("/forbidden", json.encode(each)).status() == 201
    }

    for _ in 0..10 {
      drafts = any_drafts(edit rng, history)
      var writes = List<UnitWrite>()
      for serial in 0..fleet_size {
        if rng.chance(0.5) {
          writes.push(any_write(edit rng, chief, history, forbidden, serial, edit records[serial]))
        }
      }

      reply = publish_during(chief, drafts.map(draft => add_draft(chief, draft)), () => {
        statuses =
          tasks.map(writes, each => Int(chief.call(each.method, each.path, each.body).status()))
        expect statuses == writes.map(each => each.status)
      })

      verdict = if reply.status() == 201 {
        Verdict.passed
      } else {
        expect reply.status() == 409 and reply.text_at("error") == "refused"
        json.decode<Refusal>(reply.body).verdict
      }

      fleet = records.filter_map(record => record)
      check_verdict(verdict, history, drafts, forbidden, fleet)
      if reply.status() == 201 { history.extend(drafts) }

      expect chief.get("/bulletins").int_at("items.size") == history.size
      page = chief.get("/units")
      expect page.int_at("items.size") == fleet.size
      for at, gearbox in fleet {
        check_unit(page.json_at("items.{at}"), history, forbidden, gearbox)
      }
    }
  })
}
