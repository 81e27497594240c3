// Where to point each antenna.
import ./plan { Bearing, Plan, Side }

pub fn bearing(plan: Plan, side: Side) -> Bearing {
  // The office looks along the bearing that was entered, and the bar looks straight back.
  claim (result - plan.bearing).abs() == if side == :office { 0 } else { 180 }

  if side == :office { plan.bearing } else { (plan.bearing + 180) % 360 }
}

// Degrees above the horizontal, from the real distances and not the drawing's stretched ones.
pub fn tilt(plan: Plan, side: Side) -> F64 {
  rise = plan.elevation_of(side.other()) - plan.elevation_of(side)
  F64(rise).atan2(F64(plan.length() * 100)).to_degrees()
}

pub fn compass_point(degrees: Bearing) -> Str {
  ["N", "NE", "E", "SE", "S", "SW", "W", "NW"][(degrees + 22) / 45 % 8]
}
