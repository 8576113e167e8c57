import ./samples { lossless, lossy }

test "charging stores less than it draws" { expect lossy.gain(5_000_000) == lossy.grains(4) }

test "discharging uses more than it delivers" { expect lossy.gain(-5_000_000) == -lossy.grains(10) }

test "an idle slot changes nothing" { expect lossy.gain(0) == 0 }

test "a shorter slot moves less energy" {
  battery = Battery { ..lossless, slot_seconds: 900 }
  expect battery.gain(8_000_000) == battery.grains(2)
  expect battery.gain(-8_000_000) == -battery.grains(2)
}

test "three thirds make a whole" {
  battery = Battery { ..lossless, discharge_efficiency: 0.3 }
  expect 3 * battery.gain(-100_000) == -battery.grains(1)
}
