// What to blame for a day that fails.
import ./calendar { Day }
import ./field { Field }
import ./hop { Hop }
import ./plan { Plan, Side, Station }
import ./signal
import ./verdict { DayReport, Verdict }

// `covered` has the obstacle's place in the field's list. The others name a hop by its end.
pub type Trouble =
  | covered(Size)
  | different_bands(end: Side)
  | blocked(end: Side)
  | slow(end: Side, from: Side, cause: Cause)

// Why a hop whose oval is clear is too slow.
pub type Cause =
  | radio(Station)
  | cable(Station)
  | taking_turns
  | crowd
  | crowd_and_taking_turns
  | weak_signal

// The first thing to put right on a day that fails. A tie goes to the office's hop, and to what the
// office sends.
pub fn trouble_on(plan: Plan, report: DayReport) -> Trouble {
  if report.covered_by is some(index) { return :covered(index) }

  for end in Side.all {
    if not plan.hop(end).shares_band() { return :different_bands(end) }
  }

  if not report.clearance.is_clear() { return :blocked(report.tighter_end()) }

  from: Side = if report.to_bar <= report.to_office { :office } else { :bar }
  slowest = report.speed_from(from)
  end: Side = if report.office_hop.speed_from(from) == slowest { :office } else { :bar }
  :slow(end, from, why_slow(plan, end, from, report.day))
}

// The crowd and taking turns are blamed only if the hop would be fast enough without them.
fn why_slow(plan: Plan, end: Side, from: Side, day: Day) -> Cause {
  hop = plan.hop(end)
  for side in Side.all {
    if hop.rig(side).radio.speed < plan.need { return :radio(plan.station_on(end, side)) }
    if hop.rig(side).cable.speed < plan.need { return :cable(plan.station_on(end, side)) }
  }

  (alone, emptied) = (Hop { ..hop, takes_turns: false }, Field(plan.field.ground))
  if signal.speed(plan.field, alone, from, day, 0) >= plan.need {
    :taking_turns
  } else if signal.speed(emptied, hop, from, day, 0) >= plan.need {
    :crowd
  } else if signal.speed(emptied, alone, from, day, 0) >= plan.need {
    :crowd_and_taking_turns
  } else {
    :weak_signal
  }
}

// No kit can mend a covered relay, so it's named even if an earlier day fails for another reason.
// This is the first day that it's covered, if that comes after `failing`, and what covers it.
pub fn later_cover(verdict: Verdict, failing: Day) -> (Day, Size)? {
  report = try verdict.days.first_where(it => it.covered_by is not none)
  if report.day <= failing { return none }
  (report.day, try report.covered_by)
}
