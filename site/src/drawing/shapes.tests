import ../rules/helpers { plies_of }
import ../rules/material { Material }

test "a slanted ply has the color of its sign" {
  for degrees in 1..=89 {
    expect plies_of("±{degrees}").map(direction) == [:plus, :minus]
  }

  expect plies_of("0/90/-90").map(direction) == [:along, :hoop, :hoop]
}

test "a material is drawn as woven if it's over half as stiff across as along" {
  cloth = Ply {
    ..plies_of("0")[0],
    material: Material { ..material.twill, along: 62, across: 31.01 },
  }

  expect direction(cloth) == :woven
  expect direction(Ply { ..cloth, material: Material { ..cloth.material, across: 31 } }) == :along
}
