import ../rules/helpers { plies_of }

test "a positive ply rises to the right on the tube, as it does when flat" {
  [sleeve] = sleeves(plies_of("30"), 0) else panic("there's one ply")
  line = fibers.across(sleeve.ply, 20.0, 20.0, 100.0)[0]
  (from, to) = (sleeve.shape.rolled(line.from), sleeve.shape.rolled(line.to))
  expect (from.y - to.y).atan2(to.x - from.x).to_degrees().is_near(30.0, 0.5)
}

test "any number of sleeves fit the drawing, each inside the last" {
  for count in [1, 7, 200] {
    found = sleeves(plies_of("0x{count}"), 0)
    shapes = found.map(sleeve => sleeve.shape) + [mandrel(found)]
    expect shapes.size == count + 1 and shapes[0].radius <= outer_radius + 0.001
    for i in 1..shapes.size {
      expect shapes[i].radius < shapes[i - 1].radius and shapes[i].left < shapes[i].right < width
    }
  }
}
