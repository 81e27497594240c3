import ./catalog { Radio }
import ./plan { Plan }
import ./samples { relayed_hill, thing }

// The proofs can't see into a logarithm, so this tries every input that it can be given.
test "the distance takes the textbook's loss, rounded up, at every length on every band" {
  for band in Band.all {
    wavelength = 299.792458 / F64(band.megahertz)
    for metres in 20..=1000 {
      textbook = 20.0 * (4.0 * 3.14159265359 * F64(metres) / wavelength).log10()

      // The code's constant is to two decimal places, which adds 0.002 dB.
      expect textbook <= F64(free_space_loss(metres, band)) < textbook + 1.003
    }
  }
}

test "a radio steps up at every 5 dB of margin, from nothing to its top speed" {
  for step, percent in [0, 5, 15, 30, 50, 75, 100] {
    for margin in step * 5..step * 5 + 5 { expect percent_of_top_speed(margin) == percent }
  }

  expect percent_of_top_speed(-60) == 0 and percent_of_top_speed(90) == 100
}

// Each direction's speed over the office's hop, and then over the bar's.
fn hop_speeds(plan: Plan) -> List<Int> {
  Side.all.flat_map(end => Side.all.map(from => speed(plan.field, plan.hop(end), from, 0, 0)))
}

fn with_radios(radios: [Radio]) -> Plan {
  var plan = relayed_hill()
  (plan.office.radio, plan.bar.radio) = (radios[0], radios[3])
  if edit plan.relay is some(relay) {
    relay.fit(:office, radios[1], :tea_tray)
    relay.fit(:bar, radios[2], :tea_tray)
  }

  plan
}

test "the hops take turns only when all four radios are on one band" {
  expect hop_speeds(relayed_hill()) == [50, 50, 50, 50]
  expect hop_speeds(with_radios([:wren, :wren, :rook, :rook])) == [100, 100, 120, 120]
  expect hop_speeds(with_radios([:wren, :wren, :wren, :rook])) == [100, 100, 0, 0]
  expect hop_speeds(with_radios([:wren, :rook, :rook, :wren])) == [0, 0, 0, 0]
}

test "a speed is halved, and rounded down, before a cable limits it" {
  var plan = with_radios([:kestrel, :kestrel, :kestrel, :kestrel])
  plan.office.set_cable(:bootlace)
  expect hop_speeds(plan) == [100, 100, 200, 200]

  // Sparrows have a margin of 26 dB here, which gives 45 Mbit/s.
  expect hop_speeds(with_radios([:sparrow, :sparrow, :sparrow, :sparrow])) == [22, 22, 22, 22]
}

test "a radio hears a crowd on the other hop too, from its own mast and on its own band" {
  var plan = with_radios([:wren, :wren, :rook, :rook])
  plan.field.add(thing(:crowd, 225, 200, 0))
  noises = Side.all.flat_map(end => {
    Side.all.map(from => budget(plan.field, plan.hop(end), from, 0, 0).noise)
  })

  // The crowd is 25 m from the relay, 155 m from the bar and 225 m from the office.
  expect noises == [-90 + 14, -90, -94 + 9, -94 + 22]
}
