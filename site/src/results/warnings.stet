// The banner's three warnings. None of them changes the stamp.
import ../rules/footing { first_intruder }
import ../rules/plan { Plan, Side }
import ../rules/verdict { DayReport }
import ../words

// `report` is that of the day with the least room.
pub fn tight(plan: Plan, report: DayReport) -> Text {
  "Tight: {words.tightest(plan, report)} leaves only {words.metres(report.clearance.room)} on {plan.calendar.name(report.day)}."
}

// A warning for each end whose mast has something standing on it.
pub fn on_masts(plan: Plan) -> List<Text> {
  Side.all.filter_map(end => {
    first = try first_intruder(plan, end)
    "{plan.field.obstacles[first.index].title()} stands on the {end.name}'s mast from {plan.calendar.name(first.day)}."
  })
}

// Names the obstacles that come too late to count, if there are any.
pub fn left_out(plan: Plan) -> Text? {
  names = plan.latecomers().map(obstacle => obstacle.title())
  listed = match names {
    [] => return none
    [only] => return "{only} comes after the last day, and wasn't counted."
    [first, second] => "{first} and {second}"
    [first, second, third] => "{first}, {second} and {third}"
    [first, second, third, ..] => "{first}, {second}, {third} and {names.size - 3} more"
  }

  "{listed} come after the last day, and weren't counted."
}
