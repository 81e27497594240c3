// Turns places in the field into places in a drawing, and back. Heights are stretched, or the oval
// would be too thin to see.
import ../rules/ground { Ground, last_peg }
import ../rules/obstacle { Obstacle }
import ../rules/oval { Oval }
import ../rules/plan { Plan, Side }

// `margin` is the room outside each mast, and `footer` the room below the zero level. The field is
// `length` metres long, and the top of the drawing is `ceiling` centimetres up.
pub data Frame { width: F64, height: F64, margin: F64, footer: F64, length: Int, ceiling: Int }

// The frame has room for every mast at full reach, and for the relay on the highest ground, so
// moving an antenna doesn't change its scale.
pub fn Frame.around(plan: Plan, width: F64, height: F64, margin: F64, footer: F64) -> Frame {
  ground = plan.field.ground
  var highest: Int = ground.levels.max() else 0
  if plan.relay is some(relay) { highest += relay.rig.mast.reach }
  for side in Side.all {
    highest = max(highest, plan.foot_of(side) + plan.rig(side).mast.reach)
  }

  for obstacle in plan.field.obstacles { highest = max(highest, peak_of(ground, obstacle)) }

  ceiling = (max(highest, 800) * 13 / 10).round_up(200)
  Frame { width, height, margin, footer, length: ground.length, ceiling }
}

pub fn Frame.span(self) -> F64 { @width - 2.0 * @margin }

fn Frame.zero(self) -> F64 { @height - @footer }

pub fn Frame.x(self, metres: Int) -> F64 {
  (@margin + @span() * F64(metres) / F64(@length)).round_to(1)
}

pub fn Frame.y(self, level: Int) -> F64 { (@zero() - @rise(level)).round_to(1) }

// How tall something of this height is drawn.
pub fn Frame.rise(self, height: Int) -> F64 { @zero() * F64(height) / F64(@ceiling) }

// How many times larger a metre of height is drawn than a metre of distance.
pub fn Frame.stretch(self) -> F64 { @rise(100) * F64(@length) / @span() }

// How many degrees below the level an oval is drawn as leaving the antenna on one side.
pub fn Frame.slope(self, oval: Oval, side: Side) -> F64 {
  drop = if side == :office { oval.office - oval.bar } else { oval.bar - oval.office }
  @rise(drop).atan2(@x(oval.end()) - @x(oval.start)).to_degrees()
}

pub fn Frame.metres_at(self, x: F64) -> F64 { (x - @margin) * F64(@length) / @span() }

pub fn Frame.level_at(self, y: F64) -> F64 { (@zero() - y) * F64(@ceiling) / @zero() }

fn Frame.point(self, metres: Int, level: Int) -> Text { "{@x(metres)},{@y(level)}" }

// The ground's outline, which runs on level past each mast and off the drawing.
pub fn Frame.ground_points(self, ground: Ground) -> Text {
  pegs = List.filled_by(last_peg + 1, peg => @point(ground.position_of(peg), ground.levels[peg]))
  (right, bottom) = (@width + 9.0, @height + 9.0)
  (first, last) = (@y(ground.levels[0]), @y(ground.levels[last_peg]))
  "-9,{bottom} -9,{first} {pegs.join(" ")} {right},{last} {right},{bottom}"
}

// The oval's outline, from the same sums that judge it.
pub fn Frame.oval_points(self, oval: Oval) -> Text {
  // The points crowd towards the ends, where it curves the most.
  positions = List.filled_by(61, step => {
    share = (1.0 - F64(step * 3).to_radians().cos()) / 2.0
    oval.start + (share * F64(oval.length)).round().to_int_clamped(0, oval.length)
  })

  under = positions.map(at => @point(at, oval.underside_at(at)))
  over = positions.reversed().map(at => @point(at, oval.sight_at(at) + oval.radius_at(at)))
  (under + over).join(" ")
}

// The outline of the space that an obstacle is taken to fill.
pub fn Frame.obstacle_points(self, ground: Ground, obstacle: Obstacle) -> Text {
  positions = corners(ground, obstacle)
  top = positions.map(at => @point(at, ground.top_of(obstacle, at)))
  foot = positions.reversed().map(at => @point(at, ground.level_at(at)))
  (top + foot).join(" ")
}

fn peak_of(ground: Ground, obstacle: Obstacle) -> Int {
  (corners(ground, obstacle).map(at => ground.level_at(at)).max() else 0) + obstacle.height
}

// An obstacle's two ends, and the pegs between them.
fn corners(ground: Ground, obstacle: Obstacle) -> List<Int> {
  var positions: List<Int> = [obstacle.start]
  for peg in 0..=last_peg {
    position = ground.position_of(peg)
    if obstacle.start < position < obstacle.end() { positions.push(position) }
  }

  positions.push(obstacle.end())
  positions
}

// Round numbers from 0 up to `extent`, with at most `most` steps.
pub fn ticks(extent: Int, most: Int) -> List<Int> {
  step = [1, 2, 5, 10, 20, 25, 50, 100, 200, 250].first_where(it => it * most >= extent) else 500
  List.filled_by(extent / step + 1, index => index * step)
}

expect ticks(200, 4) == [0, 50, 100, 150, 200]
expect ticks(13, 7) == [0, 2, 4, 6, 8, 10, 12]
