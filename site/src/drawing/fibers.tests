import ../rules/helpers { plies_of }
import ../rules/ply { Angle }

test "fibers run at the ply's angle, and stay on the piece" (angle: Angle) {
  lines = across(plies_of("{angle}")[0], 40.0, 100.0, 5.0)
  expect lines.size >= 7
  for line in lines {
    (run, rise) = (line.to.x - line.from.x, line.to.y - line.from.y)
    if run.hypot(rise) > 0.01 {
      expect rise.atan2(run).to_degrees().is_near(F64(angle), 0.001)
    }

    expect [line.from, line.to].all(end => end.x.abs() < 20.001 and end.y.abs() < 50.001)
  }
}

test "a woven ply has fibers both ways" {
  expect across(plies_of("0")[0], 42.0, 22.0, 10.0).size == 3
  expect across(plies_of("TW 0")[0], 42.0, 22.0, 10.0).size == 3 + 5
}
