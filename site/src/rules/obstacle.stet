// The things that come to stand between the two masts.
import json { Json }
import ./calendar { Day }

pub const longest_field = 1000

// Metres from the office's mast, towards the bar's.
pub type Position = Int where 0 <= it <= longest_field
pub type Width = Int where 1 <= it <= longest_field

// In centimetres.
pub const shortest_obstacle = 50
pub const tallest_obstacle = 3000

pub type ObstacleHeight = Int where shortest_obstacle <= it <= tallest_obstacle

// A rigid thing is propped level with the highest ground under it, and the others follow the
// ground. `width` and `height` are what a new one starts with.
pub table Kind | label: Str  | is_rigid: Bool | width: Width | height: ObstacleHeight {
  crowd        | "Crowd"     | false          | 40           | 250
  truck        | "Truck"     | true           | 16           | 420
  stage        | "Stage"     | true           | 30           | 800
  marquee      | "Marquee"   | true           | 24           | 600
  trees        | "Trees"     | false          | 16           | 700
  wheel        | "Big wheel" | true           | 30           | 1300
}

// It's in place from the day it `arrives` until its `last_day`, both included. With no last day it
// stays to the end, even if the festival is made longer.
pub data Obstacle {
  kind: Kind,
  name: Text,
  start: Position,
  width: Width,
  height: ObstacleHeight,
  arrives: Day,
  last_day: Day? = none,
} where arrives <= (last_day else arrives)

pub Kind is Json
pub Obstacle is Json

pub fn Obstacle.end(self) -> Int {
  // The claims on clearance look as far as this, so it has to take in the whole width.
  claim result - @start == @width

  @start + @width
}

// Both edges count.
pub fn Obstacle.covers(self, position: Position) -> Bool { @start <= position <= @end() }

pub fn Obstacle.middle(self) -> Int { @start + @width / 2 }

pub fn Obstacle.title(self) -> Text {
  if @name.is_blank() { @kind.label } else { @name.trim() }
}

pub fn Obstacle.is_there(self, day: Day) -> Bool {
  claim result == (@arrives <= day and if @last_day is some(last) { day <= last } else { true })

  @arrives <= day <= (@last_day else day)
}

// Arriving after its last day moves that day along too.
pub fn Obstacle.arriving(self, day: Day) -> Obstacle {
  claim result == Obstacle { ..self, arrives: day, last_day: result.last_day }
  claim result.last_day
    == if @last_day is some(last) and last < day { some(day) } else { @last_day }

  Obstacle { ..self, arrives: day, last_day: @last_day.map(last => max(last, day)) }
}

// Leaving before it arrives brings its arrival forward too.
pub fn Obstacle.leaving(self, last_day: Day?) -> Obstacle {
  claim result == Obstacle { ..self, arrives: result.arrives, last_day }
  claim result.arrives == if last_day is some(last) and last < @arrives { last } else { @arrives }

  Obstacle { ..self, arrives: min(@arrives, last_day else @arrives), last_day }
}
