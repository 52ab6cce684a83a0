import ./material
import ./ply { Angle }

const whole = Extent { from: 0, to: 500 }
const nowhere = Span { start: 0, end: 0 }

fn stack_of(angles: [Angle]) -> Stack {
  :sequence(angles.map(angle => Stack.single(Ply {
    angle,
    material: material.standard_carbon,
    extent: whole,
    code: nowhere,
  })))
}

fn angles_of(stack: Stack) -> List<Int> { expand(stack).map(ply => Int(ply.angle)) }

test "a repeat lays the whole group again, and not each ply twice" {
  expect angles_of(:repeat(stack_of([0, 45]), 3)) == [0, 45, 0, 45, 0, 45]
}

test "a mirror reverses the order, and keeps each angle's sign" {
  expect angles_of(:mirror(stack_of([0, 45, 90]))) == [0, 45, 90, 90, 45, 0]
  expect angles_of(:odd_mirror(stack_of([0, 45, 90]))) == [0, 45, 90, 45, 0]
  expect angles_of(:odd_mirror(stack_of([30]))) == [30]
  expect angles_of(:odd_mirror(stack_of([]))) == []
}

test "a mirror takes a stepped patch's lengths with it" {
  extents = [Extent { from: 0, to: 100 }, Extent { from: 0, to: 80 }]
  plies = expand(:mirror(:patch(stack_of([0, 45]), extents, nowhere)))
  expect plies.map(ply => ply.extent.to) == [100, 80, 80, 100]
}
