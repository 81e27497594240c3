import json

fn pole(height: MastHeight, ground_run: GroundRun) -> Rig {
  var rig = Rig {
    radio: :wren,
    antenna: :coaster,
    mast: :pole,
    height: 200,
    cable: :bootlace,
    ground_run: 0,
  }

  rig.set_height(height)
  rig.set_ground_run(ground_run)
  rig
}

test "a run is the ground, the climb rounded up, and the slack" {
  expect pole(600, 10).cable_run() == 18
  expect pole(601, 10).cable_run() == 19
}

test "the climb alone can take a cable past its limit" {
  var rig = pole(600, 32)
  expect rig.cable_run() == 40 and rig.highest() == 600
  expect rig.set_height(601) fails :cable_too_long(:bootlace, 41)
  expect rig.set_ground_run(33) fails :cable_too_long(:bootlace, 41)
  rig.set_cable(:mudlark)
  rig.set_height(800)
  expect rig.set_cable(:bootlace) fails :cable_too_long(:bootlace, 42)
}

test "an antenna stays on its mast" {
  var rig = pole(800, 5)
  expect rig.set_height(810) fails :mast_too_short(:pole)
  rig.set_mast(:tripod)
  expect rig.height == 400
}

test "a saved rig whose cable is too long isn't read" {
  saved = json.encode(pole(600, 32))
  expect json.try_decode<Rig>(saved) == pole(600, 32)
  expect json.try_decode<Rig>(saved.replace("32", "33")) is none
}
