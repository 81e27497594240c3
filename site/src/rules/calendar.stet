// The days on which the link has to work.
import json { Json }

pub const most_days = 14

// Days are counted from setup day, which is the first.
pub type Day = Int where 0 <= it < most_days
pub type DayCount = Int where 2 <= it <= most_days

pub table Weekday | label: Str {
  monday          | "Monday"
  tuesday         | "Tuesday"
  wednesday       | "Wednesday"
  thursday        | "Thursday"
  friday          | "Friday"
  saturday        | "Saturday"
  sunday          | "Sunday"
}

pub data Calendar { setup_day: Weekday, day_count: DayCount }

pub Weekday is Json
pub Calendar is Json

pub fn Calendar.last_day(self) -> Day { @day_count - 1 }

// A day in the second week has a 2 after it, so that no two days share a name.
pub fn Calendar.name(self, day: Day) -> Text {
  weekday = Weekday.all[(Int(@setup_day) + day) % 7]
  if day < 7 { weekday.label } else { "{weekday.label} 2" }
}

test "days are named on from setup day" {
  calendar = Calendar { setup_day: :saturday, day_count: 9 }
  expect calendar.name(0) == "Saturday" and calendar.name(2) == "Monday"
  expect calendar.name(6) == "Friday" and calendar.name(7) == "Saturday 2"
}
