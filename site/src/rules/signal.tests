// The proofs can't see into a logarithm, so this tries every input that it can be given.
test "the distance takes the textbook's loss, rounded up, at every length on every band" {
  for band in Band.all {
    wavelength = 299.792458 / F64(band.megahertz)
    for metres in 50..=1000 {
      textbook = 20.0 * (4.0 * 3.14159265359 * F64(metres) / wavelength).log10()

      // The code's constant is to two decimal places, which adds 0.002 dB.
      expect textbook <= F64(free_space_loss(metres, band)) < textbook + 1.003
    }
  }
}

test "a radio steps up at every 5 dB of margin, from nothing to its top speed" {
  for step, percent in [0, 5, 15, 30, 50, 75, 100] {
    for margin in step * 5..step * 5 + 5 { expect percent_of_top_speed(margin) == percent }
  }

  expect percent_of_top_speed(-60) == 0 and percent_of_top_speed(90) == 100
}
