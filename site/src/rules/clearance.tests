import ./samples { thing }

// Halfway along 200 m at 5.8 GHz, the oval's radius is 0.6 × √(0.052 × 50) = 0.967 m.
const level_oval = Oval { start: 0, length: 200, office: 600, bar: 600, band: :middle }

fn truck(height: Int) -> Obstacle { thing(:truck, 100, height, 1) }

test "a truck can be under the line of sight and still be in the oval" {
  ground = Ground.flat(200, 0)
  expect over_obstacle(level_oval, ground, truck(503))
    == Clearance { room: 0, position: 100, depth: 0 }
  expect not over_obstacle(level_oval, ground, truck(504)).is_clear()
  expect over_obstacle(level_oval, ground, truck(550)).depth == 48
  expect not over_obstacle(level_oval, ground, truck(599)).cuts_sight()
  expect over_obstacle(level_oval, ground, truck(600)).cuts_sight()
}

test "an oval that starts along the field measures just what's under it" {
  var ground = Ground.flat(400, 0)
  ground.levels[5] = 2000
  oval = Oval { ..level_oval, start: 110 }
  expect over_ground(oval, ground).room == 503

  // Ten metres of the truck are under it, and there the radius has grown to 0.43 m.
  expect over_obstacle(oval, ground, truck(400)) == Clearance { room: 157, position: 120, depth: 0 }
  expect Oval { ..oval, start: 120 }.crosses(truck(400))
  expect not Oval { ..oval, start: 121 }.crosses(truck(400))
}

test "a single high peg is found" {
  var ground = Ground.flat(200, 0)
  ground.levels[20] = 520
  expect over_ground(level_oval, ground) == Clearance { room: -17, position: 100, depth: 17 }
}

test "a truck stands level on a slope, and a crowd follows it" {
  var ground = Ground.flat(200, 0)
  ground.sketch((20, 0), (24, 200))
  expect ground.top_of(truck(300), 100) == 500
  expect ground.top_of(Obstacle { ..truck(300), kind: :crowd }, 100) == 300
}

test "the oval is the textbook's, or a shade larger" (oval: Oval) {
  length = F64(oval.length)
  wavelength = 299.792458 / F64(oval.band.megahertz)
  for position in oval.start..=oval.end() {
    along = F64(position - oval.start)
    radius = 60.0 * (wavelength * along * (length - along) / length).sqrt()
    sight = F64(oval.office) + F64(oval.bar - oval.office) * along / length
    expect sight - radius * 1.025 - 2.0 <= F64(oval.underside_at(position)) <= sight - radius + 1e-9
  }
}
