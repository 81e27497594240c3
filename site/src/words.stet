// How the page puts its figures and findings into words.
import ./rules/calendar { Calendar, Day }
import ./rules/clearance { Clearance }
import ./rules/field { Field }
import ./rules/footing { first_intruder }
import ./rules/hindrance { hindrance, short_of_cable }
import ./rules/hop { Hop }
import ./rules/obstacle { Obstacle }
import ./rules/plan { Plan, Side }
import ./rules/rig { Rig, highest_height }
import ./rules/signal
import ./rules/verdict { DayReport, Verdict, assess, headroom }

// Centimetres are shown only when there are some, so that nothing is rounded into looking fine.
pub fn metres(centimetres: Int) -> Text {
  "{(F64(centimetres) / 100.0).to_fixed(if centimetres % 10 == 0 { 1 } else { 2 })} m"
}

expect metres(600) == "6.0 m" and metres(4) == "0.04 m"

// Such as "Sat", or "Sat 2" in the second week.
pub fn short_day(calendar: Calendar, day: Day) -> Text {
  "{calendar.name(day).first_bytes(3)}{if day < 7 { "" } else { " 2" }}"
}

// Why an obstacle isn't there on this day.
pub fn absence(calendar: Calendar, obstacle: Obstacle, day: Day) -> Text {
  if day < obstacle.arrives { "from {short_day(calendar, obstacle.arrives)}" } else { "gone" }
}

pub fn room(clearance: Clearance) -> Text {
  if clearance.is_clear() {
    "{metres(clearance.room)} to spare"
  } else {
    "{metres(-clearance.room)} too high"
  }
}

pub fn speed(megabits: Int) -> Text {
  if megabits == 0 { "No link" } else { "{megabits} Mbit/s" }
}

// The name of whatever leaves the least room on a day.
pub fn tightest(plan: Plan, report: DayReport) -> Text {
  if report.tightest is some(index) { plan.field.obstacles[index].title() } else { "The ground" }
}

// What covers the relay on a day, if anything does.
pub fn cover(plan: Plan, report: DayReport) -> Text? {
  "{plan.field.obstacles[try report.covered_by].title()} covers the relay"
}

// Without a relay there's only one hop, which needs no name.
fn on_hop(plan: Plan, end: Side) -> Text {
  if plan.relay is none { "" } else { " on the {end.name}'s hop" }
}

// The first thing to put right on a day that fails.
fn trouble(plan: Plan, report: DayReport) -> Text {
  if cover(plan, report) is some(covering) { return "{covering}, so there's no link either way." }

  for end in Side.all {
    hop = plan.hop(end)
    if hop.shares_band() { continue }
    (near, far) = (plan.station_on(end, :office).name(), plan.station_on(end, :bar).name())
    return "The {near} is on {hop.office.radio.band.label} and the {far} is on {hop.bar.radio.band.label}, so they can't hear each other{on_hop(plan, end)}."
  }

  if not report.clearance.is_clear() {
    return "{tightest(plan, report)} is {metres(-report.clearance.room)} too high for the oval to clear{on_hop(plan, report.tighter_end())}."
  }

  from: Side = if report.to_bar <= report.to_office { :office } else { :bar }
  slowest = report.speed_from(from)
  end: Side = if report.office_hop.speed_from(from) == slowest { :office } else { :bar }
  "{from.direction()} gets {slowest} of the {plan.need} Mbit/s needed{on_hop(plan, end)}, because {why_slow(plan, end, from, report.day)}."
}

// The crowd and taking turns are blamed only if the hop would be fast enough without them.
fn why_slow(plan: Plan, end: Side, from: Side, day: Day) -> Text {
  hop = plan.hop(end)
  for side in Side.all {
    (rig, name) = (hop.rig(side), plan.station_on(end, side).name())
    if rig.radio.speed < plan.need { return "the {name}'s radio is too slow" }
    if rig.cable.speed < plan.need { return "the {name}'s cable is too slow" }
  }

  (alone, emptied) = (Hop { ..hop, takes_turns: false }, Field(plan.field.ground))
  if signal.speed(plan.field, alone, from, day, 0) >= plan.need {
    "the hops take turns on one band"
  } else if signal.speed(emptied, hop, from, day, 0) >= plan.need {
    "it's too weak beside the crowd's phones"
  } else if signal.speed(emptied, alone, from, day, 0) >= plan.need {
    "it's too weak beside the crowd's phones, and the hops take turns"
  } else {
    "the signal is too weak"
  }
}

pub fn summary(plan: Plan, verdict: Verdict) -> Text {
  days = verdict.days
  if days.first_where(report => not report.works) is some(first) {
    failures = days.count(report => not report.works)
    name = plan.calendar.name(first.day)
    when = if failures == 1 { name } else { "{failures} of {days.size} days, first on {name}" }
    return "It fails on {when}. {trouble(plan, first)}{later_cover(plan, days, first)}"
  }

  slowest = days.map(it => min(it.to_bar, it.to_office)).min() else panic("there are no days")
  least = verdict.tightest_day().clearance.room
  ovals = if plan.relay is none { "oval" } else { "ovals" }
  "It works both ways on all {days.size} days, at {slowest} Mbit/s or more, with {metres(least)} to spare under the {ovals}."
}

// No kit can mend a covered relay, so it's named even if an earlier day fails for another reason.
fn later_cover(plan: Plan, days: [DayReport], first: DayReport) -> Text {
  for report in days {
    covering = cover(plan, report) else continue
    if report.day == first.day { break }
    return " {covering} on {plan.calendar.name(report.day)}."
  }

  ""
}

pub fn tight_warning(plan: Plan, report: DayReport) -> Text {
  "Tight: {tightest(plan, report)} leaves only {metres(report.clearance.room)} on {plan.calendar.name(report.day)}."
}

// A warning for each end whose mast has something standing on it.
pub fn mast_warnings(plan: Plan) -> List<Text> {
  Side.all.filter_map(end => {
    first = try first_intruder(plan, end)
    "{plan.field.obstacles[first.index].title()} stands on the {end.name}'s mast from {plan.calendar.name(first.day)}."
  })
}

// Names the obstacles that come too late to count, if there are any.
pub fn left_out(plan: Plan) -> Text? {
  names = plan.latecomers().map(obstacle => obstacle.title())
  listed = match names {
    [] => return none
    [only] => return "{only} comes after the last day, and wasn't counted."
    [first, second] => "{first} and {second}"
    [first, second, third] => "{first}, {second} and {third}"
    [first, second, third, ..] => "{first}, {second}, {third} and {names.size - 3} more"
  }

  "{listed} come after the last day, and weren't counted."
}

// Why the search found nothing, and what to try.
pub fn no_kit(plan: Plan) -> Text {
  reason = match hindrance(plan) {
    :covered(index) =>
      "{plan.field.obstacles[index].title()} covers the relay. Move one or the other."
    :no_masts_clear if plan.relay is none =>
      "No masts can clear what's in the way. Move it, or add a relay."
    :no_masts_clear => "No masts can clear what's in the way. Move it, or try moving the relay."
    :cable_too_short => cable_too_short(plan)
    :too_slow => "No kit that clears is fast enough. Ask for less speed."
  }

  "No kit in the catalog works here. {reason}"
}

fn cable_too_short(plan: Plan) -> Text {
  masts =
    short_of_cable(plan).map(it => "the {it.name()} (socket {plan.rig_at(it).ground_run} m away)")
  "The cable is too short. With {plan.slack()} m of slack, even the longest can't climb to {highest_height / 100} m at {masts.join(" or ")}. Try less slack or a nearer socket."
}

// Why the search left an approved kit alone.
pub fn kit_kept(verdict: Verdict) -> Text {
  reason = if verdict.is_tight() {
    "No kit leaves {metres(headroom)} to spare, and nothing cheaper was found"
  } else {
    "Nothing cheaper was found with {metres(headroom)} to spare"
  }

  "{reason}, so your kit stays as it is."
}

pub fn kit_refitted(own: Plan, found: Plan) -> Text {
  masts = if own.relay is none { "Both ends" } else { "All three masts" }
  news = "{masts} are refitted, for {pounds(found.price())} in all."
  if assess(found).is_tight() {
    return "{news} No kit leaves {metres(headroom)} to spare here."
  }

  extra = found.price() - own.price()
  if extra <= 0 or not assess(own).is_approved() { return news }
  "{news} The extra {pounds(extra)} is for the headroom, to leave {metres(headroom)} to spare."
}

// The days on which an obstacle is there.
pub fn stay(calendar: Calendar, obstacle: Obstacle) -> Text {
  if obstacle.arrives > calendar.last_day() { return "After the festival" }
  first = short_day(calendar, obstacle.arrives)
  match obstacle.last_day {
    some(last) if last == obstacle.arrives => "{first} only"
    some(last) => "{first} to {short_day(calendar, last)}"
    none => if obstacle.arrives == 0 { "Every day" } else { "From {first}" }
  }
}

// Why an antenna won't go any higher.
pub fn height_limit(rig: Rig) -> Text {
  if rig.highest() == rig.mast.reach { return "That's the top of the {rig.mast.label}." }
  "The cable is at its limit of {rig.cable.limit} m, counting the climb."
}

pub fn pounds(price: Int) -> Text { "£{price.with_commas()}" }

pub fn tilt(degrees: F64) -> Text {
  if degrees.abs() < 0.05 { return "Level" }
  "{degrees.abs().to_fixed(1)}° {if degrees > 0.0 { "up" } else { "down" }}"
}

expect tilt(-0.04) == "Level" and tilt(-0.06) == "0.1° down"

pub fn speed_range(slowest: Int, fastest: Int) -> Text {
  if slowest == fastest { speed(slowest) } else { "{slowest} to {fastest} Mbit/s" }
}
