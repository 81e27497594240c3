// How the page puts its figures and findings into words.
import ./rules/calendar { Calendar, Day }
import ./rules/clearance { Clearance }
import ./rules/obstacle { Obstacle }

// Centimetres are shown only when there are some, so that nothing is rounded into looking fine.
pub fn metres(centimetres: Int) -> Text {
  "{(F64(centimetres) / 100.0).to_fixed(if centimetres % 10 == 0 { 1 } else { 2 })} m"
}

expect metres(600) == "6.0 m" and metres(4) == "0.04 m"

// Such as "Sat", or "Sat 2" in the second week.
pub fn short_day(calendar: Calendar, day: Day) -> Text {
  "{calendar.name(day).first_bytes(3)}{if day < 7 { "" } else { " 2" }}"
}

// Why an obstacle isn't there on this day.
pub fn absence(calendar: Calendar, obstacle: Obstacle, day: Day) -> Text {
  if day < obstacle.arrives { "from {short_day(calendar, obstacle.arrives)}" } else { "gone" }
}

pub fn room(clearance: Clearance) -> Text {
  if clearance.is_clear() {
    "{metres(clearance.room)} to spare"
  } else {
    "{metres(-clearance.room)} too high"
  }
}
