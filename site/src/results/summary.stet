// The banner's sentence on how well the link works, or on when and why it fails.
import ../rules/plan { Plan, Side }
import ../rules/trouble { Cause, later_cover, trouble_on }
import ../rules/verdict { DayReport, Verdict }
import ../words

pub fn summary(plan: Plan, verdict: Verdict) -> Text {
  days = verdict.days
  if days.first_where(report => not report.works) is some(first) {
    failures = days.count(report => not report.works)
    name = plan.calendar.name(first.day)
    when = if failures == 1 { name } else { "{failures} of {days.size} days, first on {name}" }
    failure = "It fails on {when}. {why_it_fails(plan, first)}"
    (day, index) = later_cover(verdict, first.day) else return failure
    return "{failure} {words.cover(plan, index)} on {plan.calendar.name(day)}."
  }

  slowest = days.map(it => min(it.to_bar, it.to_office)).min() else panic("there are no days")
  least = verdict.tightest_day().clearance.room
  ovals = if plan.relay is none { "oval" } else { "ovals" }
  "It works both ways on all {days.size} days, at {slowest} Mbit/s or more, with {words.metres(least)} to spare under the {ovals}."
}

fn why_it_fails(plan: Plan, report: DayReport) -> Text {
  match trouble_on(plan, report) {
    :covered(index) => "{words.cover(plan, index)}, so there's no link either way."
    :different_bands(end) => {
      hop = plan.hop(end)
      (near, far) = (plan.station_on(end, :office).name(), plan.station_on(end, :bar).name())
      "The {near} is on {hop.office.radio.band.label} and the {far} is on {hop.bar.radio.band.label}, so they can't hear each other{on_hop(plan, end)}."
    }
    :blocked(end) => "{words.tightest(plan, report)} is {words.metres(-report.clearance.room)} too high for the oval to clear{on_hop(plan, end)}."
    :slow(end, from, cause) => "{from.direction()} gets {report.speed_from(from)} of the {plan.need} Mbit/s needed{on_hop(plan, end)}, because {describe(cause)}."
  }
}

// Without a relay there's only one hop, which needs no name.
fn on_hop(plan: Plan, end: Side) -> Text {
  if plan.relay is none { "" } else { " on the {end.name}'s hop" }
}

fn describe(cause: Cause) -> Text {
  match cause {
    :radio(station) => "the {station.name()}'s radio is too slow"
    :cable(station) => "the {station.name()}'s cable is too slow"
    :taking_turns => "the hops take turns on one band"
    :crowd => "it's too weak beside the crowd's phones"
    :crowd_and_taking_turns => "it's too weak beside the crowd's phones, and the hops take turns"
    :weak_signal => "the signal is too weak"
  }
}
