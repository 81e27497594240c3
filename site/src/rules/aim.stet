// Where to point each antenna.
import ./plan { Bearing, Plan, Side }

pub fn bearing(plan: Plan, side: Side) -> Bearing {
  // The office looks along the bearing that was entered, and the bar looks straight back.
  claim (result - plan.bearing).abs() == if side == :office { 0 } else { 180 }

  if side == :office { plan.bearing } else { (plan.bearing + 180) % 360 }
}

// The relay's antenna for an end looks straight back at it.
pub fn relay_bearing(plan: Plan, end: Side) -> Bearing {
  claim (result - bearing(plan, end)).abs() == 180

  bearing(plan, end.other())
}

// Degrees above the horizontal, from the real distances and not the drawing's stretched ones. An
// end aims at the other side of its own hop.
pub fn tilt(plan: Plan, side: Side) -> F64 {
  oval = plan.oval(side)
  rise = if side == :office { oval.bar - oval.office } else { oval.office - oval.bar }
  F64(rise).atan2(F64(oval.length * 100)).to_degrees()
}

pub fn relay_tilt(plan: Plan, end: Side) -> F64 { -tilt(plan, end) }

pub fn compass_point(degrees: Bearing) -> Str {
  ["N", "NE", "E", "SE", "S", "SW", "W", "NW"][(degrees + 22) / 45 % 8]
}
