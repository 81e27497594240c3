test "the ground passes through every peg, and stays between each two" (ground: Ground) {
  for peg in 0..40 {
    (near, far) = (ground.levels[peg], ground.levels[peg + 1])
    expect ground.level_at(ground.position_of(peg)) == near
    for position in ground.position_of(peg)..=ground.position_of(peg + 1) {
      expect min(near, far) <= ground.level_at(position) <= max(near, far)
    }
  }

  expect ground.level_at(ground.length) == ground.levels[40]
}

test "a stroke sets every peg that it crosses, in either direction" {
  var ground = Ground.flat(200, 100)
  ground.sketch((1, 0), (4, 300))
  ground.sketch((8, 600), (6, 200))
  expect ground.levels[..10] == [100, 0, 100, 200, 300, 100, 200, 400, 600, 100]
  expect ground.level_at(17) == 240
}

test "the nearest peg is found by where the pegs really stand, at every length" {
  for length in 50..=1000 {
    ground = Ground.flat(length, 0)
    for peg in 0..40 {
      halfway = F64(ground.position_of(peg) + ground.position_of(peg + 1)) / 2.0
      expect ground.nearest_peg(halfway - 0.01) == peg
      expect ground.nearest_peg(halfway + 0.01) == peg + 1
    }
  }
}

fn after_stroke(spots: [(F64, Level)]) -> List<Level> {
  var ground = Ground.flat(200, 100)
  ground.follow(spots.map(((metres, level)) => Spot { metres, level }))
  ground.levels[..5].map(level => level)
}

test "a stroke that stays by one peg pulls it, even from side to side or behind the mast" {
  expect after_stroke([(9.0, 100), (11.0, 200), (10.5, 400)]) == [100, 100, 400, 100, 100]
  expect after_stroke([(-20.0, 100), (-20.0, 300)]) == [300, 100, 100, 100, 100]
}

test "a stroke's edges take their nearest pegs, and a second pass draws over the first" {
  expect after_stroke([(5.0, 200), (14.9, 200), (9.0, 200)]) == [100, 200, 200, 200, 100]
  expect after_stroke([(6.0, 200), (14.0, 600)]) == [100, 200, 400, 600, 100]
  expect after_stroke([(5.0, 200), (15.0, 200), (15.0, 500), (10.0, 300)])
    == [100, 200, 300, 500, 100]
}
