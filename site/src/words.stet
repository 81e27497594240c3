// The figures and short phrases that the page's parts share.
import ./rules/calendar { Calendar, Day }
import ./rules/clearance { Clearance }
import ./rules/obstacle { Obstacle }
import ./rules/plan { Plan }
import ./rules/verdict { DayReport }

// Centimetres are shown only when there are some, so that nothing is rounded into looking fine.
pub fn metres(centimetres: Int) -> Text {
  "{(F64(centimetres) / 100.0).to_fixed(if centimetres % 10 == 0 { 1 } else { 2 })} m"
}

expect metres(600) == "6.0 m" and metres(4) == "0.04 m"

// Such as "Sat", or "Sat 2" in the second week.
pub fn short_day(calendar: Calendar, day: Day) -> Text {
  "{calendar.name(day).first_bytes(3)}{if day < 7 { "" } else { " 2" }}"
}

// Why an obstacle isn't there on this day.
pub fn absence(calendar: Calendar, obstacle: Obstacle, day: Day) -> Text {
  if day < obstacle.arrives { "from {short_day(calendar, obstacle.arrives)}" } else { "gone" }
}

pub fn room(clearance: Clearance) -> Text {
  if clearance.is_clear() {
    "{metres(clearance.room)} to spare"
  } else {
    "{metres(-clearance.room)} too high"
  }
}

pub fn speed(megabits: Int) -> Text {
  if megabits == 0 { "No link" } else { "{megabits} Mbit/s" }
}

// The name of whatever leaves the least room on a day.
pub fn tightest(plan: Plan, report: DayReport) -> Text {
  if report.tightest is some(index) { plan.field.obstacles[index].title() } else { "The ground" }
}

// `index` is the place in the field's list of the obstacle that covers it.
pub fn cover(plan: Plan, index: Size) -> Text {
  "{plan.field.obstacles[index].title()} covers the relay"
}

// The days on which an obstacle is there.
pub fn stay(calendar: Calendar, obstacle: Obstacle) -> Text {
  if obstacle.arrives > calendar.last_day() { return "After the festival" }
  first = short_day(calendar, obstacle.arrives)
  match obstacle.last_day {
    some(last) if last == obstacle.arrives => "{first} only"
    some(last) => "{first} to {short_day(calendar, last)}"
    none => if obstacle.arrives == 0 { "Every day" } else { "From {first}" }
  }
}

pub fn pounds(price: Int) -> Text { "£{price.with_commas()}" }

pub fn tilt(degrees: F64) -> Text {
  if degrees.abs() < 0.05 { return "Level" }
  "{degrees.abs().to_fixed(1)}° {if degrees > 0.0 { "up" } else { "down" }}"
}

expect tilt(-0.04) == "Level" and tilt(-0.06) == "0.1° down"

pub fn speed_range(slowest: Int, fastest: Int) -> Text {
  if slowest == fastest { speed(slowest) } else { "{slowest} to {fastest} Mbit/s" }
}
