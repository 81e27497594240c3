// The plan that's open, and the day that's being looked at.
import ./rules/calendar { Day, most_days }
import ./rules/examples { Example }
import ./rules/verdict { assess }

// The page opens on the last day, when the field is full.
var chosen_day: Day = most_days - 1

pub var plan = Example.meadow.plan()
pub live verdict = assess(@plan)
pub live day: Day = min(@chosen_day, @plan.calendar.last_day())
pub live today = @verdict.days[@day]

pub fn show_day(day_to_show: Day) { @chosen_day = day_to_show }
