// What an operator is told about one gearbox.
import json { Json }
import time { Date }
import ./bulletin { Bulletin, Gearbox, has_met, is_past_deadline, Number, still_needs }
import ./combination { Combination }
import ./flaws { all_keep_stored_rules }
import ./programme { is_first_problem, Problem, Programme }
import ./releases { explain_every_drop, Notice, show_releases }
import ./safety { can_follow, can_take }
import ./sequence {
  are_in_force, follow_their_needs, repeat_nothing, Step, times_in, times_published,
}
import ./serials { is_in }
import ./waits { is_do_by, is_first_wait, Waits }

pub data Plan {
  ready: List<Job>,  // These are to be done, in this order.
  held: List<Job>,   // These apply too, but have to wait until `problem` is dealt with.
  problem: Problem?,
  forbidden_now: List<Combination>,
  credited: List<Entry>,  // These are met by earlier work.
  released: List<Notice>,
}

pub Plan is Json { writes_null = true }

pub data Entry { number: Number, title: Text }

// A bulletin that the gearbox still needs.
pub data Job {
  number: Number,
  title: Text,
  comply_by: Date?,
  overdue: Bool,
  waits_for: Number?,  // The first job that this one must wait for.
  do_by: Date?,        // The earliest deadline of this job and of all that it holds up.
}

pub Job is Json { writes_null = true }

// What a request that makes a Planner may use. That takes more than a trial does, and has to fit
// however much has been published.
pub const max_memory = 1 << 30

pub type Planner {
  pub readonly published: List<Bulletin>,
  pub readonly programme: Programme,
  waits: Waits,
}
  claim are_in_force(@programme.steps, @published) and follow_their_needs(@programme.steps)
  claim repeat_nothing(@programme.steps, @published)
  claim @waits.are_for(@programme)

pub fn Planner.new(take published: List<Bulletin>, take forbidden: List<Combination>) -> Planner {
  claim result.published == published and result.programme.forbidden == forbidden

  steps = sequence.arrange(published) else panic("a trial lets no circle be published")
  programme = Programme(steps, forbidden)
  waits = Waits(programme)
  Planner { published, programme, waits }
}

pub fn Planner.plan_for(self, gearbox: Gearbox, today: Date) -> Plan {
  spec steps = @programme.steps
  claim entries_of(result.ready + result.held) == needed_among(steps, gearbox)
  claim any count in 0..=steps.size {
    entries_of(result.ready) == needed_among(steps[..count], gearbox)
      and (every at in 0..count { can_take(steps, at, @programme.forbidden, gearbox) })
      and (count == steps.size or not can_take(steps, count, @programme.forbidden, gearbox))
  }

  claim every job in result.ready + result.held { is_true_job(job, @programme, gearbox, today) }

  // Nobody is told to do the same work twice.
  claim every number: Number {
    entries_of(result.ready + result.held).count(entry => entry.number == number)
      <= times_published(@published, number)
  } by {
    needs_no_more_often(steps, gearbox, number)
  }

  claim (result.problem is none) == can_follow(steps, @programme.forbidden, gearbox)
  claim if result.problem is none { result.held.is_empty() }
  claim if result.problem is some(problem) {
    is_first_problem(problem, steps, @programme.forbidden, gearbox)
  }

  claim result.forbidden_now == @programme.forbidden.filter(combination => {
    every part in combination.parts { gearbox.parts.has(part) }
  })

  claim result.credited == credited_among(steps, gearbox)
  claim show_releases(result.released, @published, gearbox.serial)

  // No bulletin ever stops applying to the gearbox without a word to its operator.
  claim if all_keep_stored_rules(@published) {
    explain_every_drop(result.released, @published, gearbox.serial)
  }

  stop = @programme.try_on(gearbox).stop
  ready_count = due_count(@programme.steps[..stop?.at else @programme.steps.size], gearbox)
  var ready = @jobs_for(gearbox, today)
  held = ready.split_off(ready_count)
  spec count = stop?.at else steps.size
  prove needed_among(steps, gearbox)
    == needed_among(steps[..count], gearbox) + needed_among(steps[count..], gearbox)
  prove entries_of(ready) == needed_among(steps[..count], gearbox)
  Plan {
    ready,
    held,
    problem: stop?.problem,
    forbidden_now: @programme.forbidden.filter(each => each.is_among(gearbox.parts)),
    credited: credits_among(@programme.steps, gearbox),
    released: releases.notices_for(@published, gearbox),
  }
}

fn Planner.jobs_for(self, gearbox: Gearbox, today: Date) -> List<Job> {
  claim entries_of(result) == needed_among(@programme.steps, gearbox)
  claim every job in result { is_true_job(job, @programme, gearbox, today) }

  first_waits = @waits.first_waits(@programme, gearbox)
  do_by_dates = @waits.do_by_dates(@programme, gearbox)
  var jobs = List<Job>()
  for at, Step { bulletin, .. } in @programme.steps {
    if not bulletin.is_due_on(gearbox) { continue }
    jobs.push(Job {
      number: bulletin.number,
      title: bulletin.title,
      comply_by: bulletin.comply_by,
      overdue: bulletin.is_overdue(today),
      waits_for: @number_at(first_waits[at]),
      do_by: do_by_dates[at],
    })
  }

  jobs
}

pub spec fn is_true_job(job: Job, programme: Programme, gearbox: Gearbox, today: Date) -> Bool {
  any at, step in programme.steps {
    job.number == step.bulletin.number
      and still_needs(gearbox, step.bulletin)
      and job.comply_by == step.bulletin.comply_by
      and job.overdue == is_past_deadline(step.bulletin, today)
      and names_first_wait(job.waits_for, programme, gearbox, at)
      and is_do_by(job.do_by, programme, gearbox, at)
  }
}

// Nothing goes wrong up to and including that step, so if it's due, it's `ready` and not `held`.
pub spec fn is_clear_through(programme: Programme, at: Int, gearbox: Gearbox) -> Bool {
  every earlier in 0..=at {
    can_take(programme.steps, earlier, programme.forbidden, gearbox)
  }
}

// That's the number of the first bulletin that the step at `at` must wait for.
pub spec fn names_first_wait(
  waits_for: Number?,
  programme: Programme,
  gearbox: Gearbox,
  at: Int,
) -> Bool {
  match waits_for {
    some(number) => any first, step in programme.steps {
      step.bulletin.number == number and is_first_wait(first, programme, gearbox, at)
    }
    none => is_first_wait(none, programme, gearbox, at)
  }
}

// What stands in the way of one step that's due on a gearbox.
pub data Obstacles { is_held: Bool, waits_for: Number? }

pub fn Planner.obstacles_to(self, at: Int, gearbox: Gearbox) -> Obstacles {
  require 0 <= at < @programme.steps.size
  claim result.is_held == not is_clear_through(@programme, at, gearbox)
  claim names_first_wait(result.waits_for, @programme, gearbox, at)

  Obstacles {
    is_held: @programme.try_on(gearbox).stop is some(stop) and stop.at <= at,
    waits_for: @number_at(@waits.first_waits(@programme, gearbox)[at]),
  }
}

fn Planner.number_at(self, position: Int?) -> Number? {
  @programme.steps[try position].bulletin.number
}

// How many parts and bulletins the lists in the gearbox's plan may name, without working it out.
pub fn Planner.most_codes_for(self, gearbox: Gearbox) -> Int {
  @published.sum(bulletin => 1 + bulletin.replaces.size)
    + @programme.forbidden.sum(each => if each.is_among(gearbox.parts) {
      each.parts.size
    } else {
      0
    })
}

pub spec fn entries_of(jobs: [Job]) -> [Entry] {
  jobs.map(job => Entry { number: job.number, title: job.title })
}

pub spec fn needed_among(steps: [Step], gearbox: Gearbox) -> [Entry] {
  steps.filter(step => still_needs(gearbox, step.bulletin)).map(step => entry_of(step.bulletin))
}

// Those that cover the gearbox, and that it has met without having had them done.
spec fn credited_among(steps: [Step], gearbox: Gearbox) -> [Entry] {
  steps
    .filter(step => {
      is_in(step.bulletin.serials, gearbox.serial)
        and has_met(gearbox, step.bulletin)
        and not gearbox.done.has(step.bulletin.number)
    })
    .map(step => entry_of(step.bulletin))
}

proof fn needs_no_more_often(steps: [Step], gearbox: Gearbox, number: Number) {
  claim needed_among(steps, gearbox).count(entry => entry.number == number)
    <= times_in(steps, number)
}

fn due_count(steps: [Step], gearbox: Gearbox) -> Size {
  claim result == needed_among(steps, gearbox).size

  steps.count(step => step.bulletin.is_due_on(gearbox))
}

fn credits_among(steps: [Step], gearbox: Gearbox) -> List<Entry> {
  claim result == credited_among(steps, gearbox)

  var credited = List<Entry>()
  for step in steps {
    if step.bulletin.is_credited_to(gearbox) { credited.push(entry_of(step.bulletin)) }
  }

  credited
}

fn entry_of(bulletin: Bulletin) -> Entry {
  claim result.number == bulletin.number and result.title == bulletin.title

  Entry { number: bulletin.number, title: bulletin.title }
}
