// How the page puts its figures and findings into words.
import ./rules/calendar { Calendar, Day }
import ./rules/clearance { Clearance }
import ./rules/footing { first_intruder }
import ./rules/hindrance { hindrance, short_of_cable }
import ./rules/obstacle { Obstacle }
import ./rules/plan { Plan, Side }
import ./rules/rig { highest_height }
import ./rules/trouble { Cause, later_cover, trouble_on }
import ./rules/verdict { DayReport, Verdict, assess, headroom }

// Centimetres are shown only when there are some, so that nothing is rounded into looking fine.
pub fn metres(centimetres: Int) -> Text {
  "{(F64(centimetres) / 100.0).to_fixed(if centimetres % 10 == 0 { 1 } else { 2 })} m"
}

expect metres(600) == "6.0 m" and metres(4) == "0.04 m"

// Such as "Sat", or "Sat 2" in the second week.
pub fn short_day(calendar: Calendar, day: Day) -> Text {
  "{calendar.name(day).first_bytes(3)}{if day < 7 { "" } else { " 2" }}"
}

// Why an obstacle isn't there on this day.
pub fn absence(calendar: Calendar, obstacle: Obstacle, day: Day) -> Text {
  if day < obstacle.arrives { "from {short_day(calendar, obstacle.arrives)}" } else { "gone" }
}

pub fn room(clearance: Clearance) -> Text {
  if clearance.is_clear() {
    "{metres(clearance.room)} to spare"
  } else {
    "{metres(-clearance.room)} too high"
  }
}

pub fn speed(megabits: Int) -> Text {
  if megabits == 0 { "No link" } else { "{megabits} Mbit/s" }
}

// The name of whatever leaves the least room on a day.
pub fn tightest(plan: Plan, report: DayReport) -> Text {
  if report.tightest is some(index) { plan.field.obstacles[index].title() } else { "The ground" }
}

// `index` is the place in the field's list of the obstacle that covers it.
pub fn cover(plan: Plan, index: Size) -> Text {
  "{plan.field.obstacles[index].title()} covers the relay"
}

// Without a relay there's only one hop, which needs no name.
fn on_hop(plan: Plan, end: Side) -> Text {
  if plan.relay is none { "" } else { " on the {end.name}'s hop" }
}

fn why_it_fails(plan: Plan, report: DayReport) -> Text {
  match trouble_on(plan, report) {
    :covered(index) => "{cover(plan, index)}, so there's no link either way."
    :different_bands(end) => {
      hop = plan.hop(end)
      (near, far) = (plan.station_on(end, :office).name(), plan.station_on(end, :bar).name())
      "The {near} is on {hop.office.radio.band.label} and the {far} is on {hop.bar.radio.band.label}, so they can't hear each other{on_hop(plan, end)}."
    }
    :blocked(end) => "{tightest(plan, report)} is {metres(-report.clearance.room)} too high for the oval to clear{on_hop(plan, end)}."
    :slow(end, from, cause) => "{from.direction()} gets {report.speed_from(from)} of the {plan.need} Mbit/s needed{on_hop(plan, end)}, because {describe(cause)}."
  }
}

fn describe(cause: Cause) -> Text {
  match cause {
    :radio(station) => "the {station.name()}'s radio is too slow"
    :cable(station) => "the {station.name()}'s cable is too slow"
    :taking_turns => "the hops take turns on one band"
    :crowd => "it's too weak beside the crowd's phones"
    :crowd_and_taking_turns => "it's too weak beside the crowd's phones, and the hops take turns"
    :weak_signal => "the signal is too weak"
  }
}

pub fn summary(plan: Plan, verdict: Verdict) -> Text {
  days = verdict.days
  if days.first_where(report => not report.works) is some(first) {
    failures = days.count(report => not report.works)
    name = plan.calendar.name(first.day)
    when = if failures == 1 { name } else { "{failures} of {days.size} days, first on {name}" }
    failure = "It fails on {when}. {why_it_fails(plan, first)}"
    (day, index) = later_cover(verdict, first.day) else return failure
    return "{failure} {cover(plan, index)} on {plan.calendar.name(day)}."
  }

  slowest = days.map(it => min(it.to_bar, it.to_office)).min() else panic("there are no days")
  least = verdict.tightest_day().clearance.room
  ovals = if plan.relay is none { "oval" } else { "ovals" }
  "It works both ways on all {days.size} days, at {slowest} Mbit/s or more, with {metres(least)} to spare under the {ovals}."
}

pub fn tight_warning(plan: Plan, report: DayReport) -> Text {
  "Tight: {tightest(plan, report)} leaves only {metres(report.clearance.room)} on {plan.calendar.name(report.day)}."
}

// A warning for each end whose mast has something standing on it.
pub fn mast_warnings(plan: Plan) -> List<Text> {
  Side.all.filter_map(end => {
    first = try first_intruder(plan, end)
    "{plan.field.obstacles[first.index].title()} stands on the {end.name}'s mast from {plan.calendar.name(first.day)}."
  })
}

// Names the obstacles that come too late to count, if there are any.
pub fn left_out(plan: Plan) -> Text? {
  names = plan.latecomers().map(obstacle => obstacle.title())
  listed = match names {
    [] => return none
    [only] => return "{only} comes after the last day, and wasn't counted."
    [first, second] => "{first} and {second}"
    [first, second, third] => "{first}, {second} and {third}"
    [first, second, third, ..] => "{first}, {second}, {third} and {names.size - 3} more"
  }

  "{listed} come after the last day, and weren't counted."
}

// Why the search found nothing, and what to try.
pub fn no_kit(plan: Plan) -> Text {
  reason = match hindrance(plan) {
    :covered(index) => "{cover(plan, index)}. Move one or the other."
    :no_masts_clear if plan.relay is none =>
      "No masts can clear what's in the way. Move it, or add a relay."
    :no_masts_clear => "No masts can clear what's in the way. Move it, or try moving the relay."
    :cable_too_short => cable_too_short(plan)
    :too_slow => "No kit that clears is fast enough. Ask for less speed."
  }

  "No kit in the catalog works here. {reason}"
}

fn cable_too_short(plan: Plan) -> Text {
  masts =
    short_of_cable(plan).map(it => "the {it.name()} (socket {plan.rig_at(it).ground_run} m away)")
  "The cable is too short. With {plan.slack()} m of slack, even the longest can't climb to {highest_height / 100} m at {masts.join(" or ")}. Try less slack or a nearer socket."
}

// Why the search left an approved kit alone.
pub fn kit_kept(verdict: Verdict) -> Text {
  reason = if verdict.is_tight() {
    "No kit leaves {metres(headroom)} to spare, and nothing cheaper was found"
  } else {
    "Nothing cheaper was found with {metres(headroom)} to spare"
  }

  "{reason}, so your kit stays as it is."
}

pub fn kit_refitted(own: Plan, found: Plan) -> Text {
  masts = if own.relay is none { "Both ends" } else { "All three masts" }
  news = "{masts} are refitted, for {pounds(found.price())} in all."
  if assess(found).is_tight() {
    return "{news} No kit leaves {metres(headroom)} to spare here."
  }

  extra = found.price() - own.price()
  if extra <= 0 or not assess(own).is_approved() { return news }
  "{news} The extra {pounds(extra)} is for the headroom, to leave {metres(headroom)} to spare."
}

// The days on which an obstacle is there.
pub fn stay(calendar: Calendar, obstacle: Obstacle) -> Text {
  if obstacle.arrives > calendar.last_day() { return "After the festival" }
  first = short_day(calendar, obstacle.arrives)
  match obstacle.last_day {
    some(last) if last == obstacle.arrives => "{first} only"
    some(last) => "{first} to {short_day(calendar, last)}"
    none => if obstacle.arrives == 0 { "Every day" } else { "From {first}" }
  }
}

pub fn pounds(price: Int) -> Text { "£{price.with_commas()}" }

pub fn tilt(degrees: F64) -> Text {
  if degrees.abs() < 0.05 { return "Level" }
  "{degrees.abs().to_fixed(1)}° {if degrees > 0.0 { "up" } else { "down" }}"
}

expect tilt(-0.04) == "Level" and tilt(-0.06) == "0.1° down"

pub fn speed_range(slowest: Int, fastest: Int) -> Text {
  if slowest == fastest { speed(slowest) } else { "{slowest} to {fastest} Mbit/s" }
}
