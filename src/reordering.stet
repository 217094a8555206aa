// Why a gearbox can have its `ready` bulletins done in any order that keeps every wait. This is all
// proof.
import ./bulletin { Bulletin, Gearbox, names_part, Number, Part, shows_work, still_needs }
import ./early_work
import ./flaws { all_keep_stored_rules }
import ./programme { Programme }
import ./safety { can_take, gains_no_combination, has_met_needs_of, is_fitted, is_fitted_after }
import ./sequence { are_in_force, have_own_numbers, position_of, repeat_nothing, Step }
import ./waits { waits_on }
import ./work { may_be_done }

// The list has just those of the first `count` steps that the gearbox needs.
pub spec fn lists_what_is_due(list: [Number], steps: [Step], count: Int, gearbox: Gearbox) -> Bool {
  0 <= count <= steps.size
    and (every number in list {
      0 <= position_of(steps, number) < count
        and still_needs(gearbox, steps[position_of(steps, number)].bulletin)
    })
    and every at in 0..count {
      if still_needs(gearbox, steps[at].bulletin) { list.has(steps[at].bulletin.number) }
    }
}

// None is listed twice, or above one that it must wait for.
pub spec fn keeps_waits(list: [Number], programme: Programme, gearbox: Gearbox) -> Bool {
  steps = programme.steps
  every lower in 0..list.size {
    every upper in 0..lower {
      list[upper] != list[lower]
        and not waits_on(
          programme,
          gearbox,
          position_of(steps, list[upper]),
          position_of(steps, list[lower]),
        )
    }
  }
}

spec fn is_reordering(list: [Number], programme: Programme, count: Int, gearbox: Gearbox) -> Bool {
  have_own_numbers(programme.steps)
    and lists_what_is_due(list, programme.steps, count, gearbox)
    and keeps_waits(list, programme, gearbox)
}

// The first bulletin's work is accepted, has its prerequisites and creates no forbidden
// combination. After that, the rest can be recorded in the same way.
pub spec fn can_record(list: [Number], programme: Programme, gearbox: Gearbox) -> Bool {
  first = list.first() else return true
  at = position_of(programme.steps, first)
  may_be_done(programme, at, gearbox, first)
    and has_met_needs_of(programme.steps[at], programme.steps, gearbox)
    and every now: Gearbox {
      if shows_work(gearbox, programme.steps[at].bulletin, now) {
        gains_no_combination(programme.forbidden, gearbox, now)
          and can_record(list[1..], programme, now)
      }
    }
}

pub proof fn is_accepted(
  list: [Number],
  published: [Bulletin],
  programme: Programme,
  count: Int,
  gearbox: Gearbox,
) {
  require all_keep_stored_rules(published)
  require are_in_force(programme.steps, published), repeat_nothing(programme.steps, published)
  require is_reordering(list, programme, count, gearbox)
  require every at in 0..count { can_take(programme.steps, at, programme.forbidden, gearbox) }
  claim can_record(list, programme, gearbox)
  decreases list.size

  if list.size > 0 {
    steps = programme.steps
    at = position_of(steps, list[0])
    top_waits_for_none(list, programme, count, gearbox)
    prove every now: Gearbox {
      if shows_work(gearbox, steps[at].bulletin, now) {
        gains_no_combination(programme.forbidden, gearbox, now)
          and can_record(list[1..], programme, now)
      }
    } by {
      work_gains_no_combination(programme, at, gearbox, now)
      early_work.leaves_the_plan_intact(published, programme, at, gearbox, now)
      is_accepted(list[1..], published, programme, count, now)
    }
  }
}

proof fn top_waits_for_none(list: [Number], programme: Programme, count: Int, gearbox: Gearbox) {
  require is_reordering(list, programme, count, gearbox), list.size > 0
  claim every earlier: Int {
    not waits_on(programme, gearbox, position_of(programme.steps, list[0]), earlier)
  }
}

// No step that it passes touches a combination that it does, so it fares as in the plan's order.
proof fn work_gains_no_combination(programme: Programme, at: Int, was: Gearbox, now: Gearbox) {
  require 0 <= at < programme.steps.size
  require may_be_done(programme, at, was, programme.steps[at].bulletin.number)
  require shows_work(was, programme.steps[at].bulletin, now)
  claim gains_no_combination(programme.forbidden, was, now)

  safety.parts_are_unchanged(programme.steps, at, was)
}

pub proof fn ends_as_planned(list: [Number], programme: Programme, count: Int, gearbox: Gearbox) {
  require is_reordering(list, programme, count, gearbox)
  claim every part: Part {
    is_fitted_after(programme.steps, list, list.size, gearbox, part)
      == is_fitted(programme.steps, count, gearbox, part)
  } by {
    part_is_as_planned(list, programme, count, gearbox, list.size, count, part)
  }
}

spec fn names(steps: [Step], number: Number, part: Part) -> Bool {
  steps.get(position_of(steps, number)) is some(step) and names_part(step.bulletin, part)
}

// The last bulletin to name a part settles whether it's fitted. That's the same one in the list's
// first `turn` as in the plan's first `at`.
proof fn part_is_as_planned(
  list: [Number],
  programme: Programme,
  count: Int,
  gearbox: Gearbox,
  turn: Int,
  at: Int,
  part: Part,
) {
  require is_reordering(list, programme, count, gearbox), 0 <= turn <= list.size, 0 <= at <= count
  require every other, number in list {
    if names(programme.steps, number, part) {
      (other < turn) == (position_of(programme.steps, number) < at)
    }
  }

  claim is_fitted_after(programme.steps, list, turn, gearbox, part)
    == is_fitted(programme.steps, at, gearbox, part)
  decreases turn + at

  steps = programme.steps
  if turn > 0 and not names(steps, list[turn - 1], part) {
    part_is_as_planned(list, programme, count, gearbox, turn - 1, at, part)
  } else if at > 0 {
    last = steps[at - 1].bulletin
    if still_needs(gearbox, last) and names_part(last, part) {
      // Those that name the part keep their order, so it's the last on the list too.
      if list.find(last.number) is some(other) { prove other == turn - 1 }
    } else {
      part_is_as_planned(list, programme, count, gearbox, turn, at - 1, part)
    }
  }
}
