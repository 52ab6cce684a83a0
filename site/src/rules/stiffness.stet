// Estimates a wall's stiffness by classical laminate theory. The wall is taken to be thin, and to
// be free to narrow and to twist as it's pulled.
import fields
import math { pi }
import ./mandrel { Mandrel }
import ./material { Material, Modulus }
import ./ply { Extent, Ply }

pub data Stiffness {
  // The wall's lengthwise modulus, in GPa.
  modulus: F64 = 0.0,
  // EA, in kN.
  stretching: F64 = 0.0,
  // EI and GJ, in N·m².
  bending: F64 = 0.0,
  twisting: F64 = 0.0,
}

pub Stiffness is fields.Fields

// A wall's thickness in microns and its moduli in GPa, which are the same on any mandrel.
pub type Laminate { microns: Int = 0, modulus: F64 = 0.0, shear_modulus: F64 = 0.0 }

// A symmetric matrix that turns strain into stress, in GPa. x is along the tube, y is round it, and
// s is shear.
type Matrix {
  xx: F64 = 0.0,
  yy: F64 = 0.0,
  ss: F64 = 0.0,
  xy: F64 = 0.0,
  xs: F64 = 0.0,
  ys: F64 = 0.0,
}

pub fn of(wall: [Ply]) -> Laminate {
  if wall.is_empty() { return Laminate {} }
  microns = wall.sum(ply => ply.microns())
  var mean = Matrix {}
  for ply in wall { mean.add(turned(ply), F64(ply.microns()) / F64(microns)) }
  Laminate { microns, modulus: mean.lengthwise_modulus(), shear_modulus: mean.shear_modulus() }
}

// The tube's stiffness at one place on the mandrel.
pub fn Laminate.at(self, place: Int, shape: Mandrel) -> Stiffness {
  bore = shape.diameter_microns_at(place) / 1000.0
  outside = bore + 2.0 * F64(@microns) / 1000.0
  area = pi / 4.0 * (outside.powi(2) - bore.powi(2))
  second_moment = pi / 64.0 * (outside.powi(4) - bore.powi(4))

  // A gigapascal is a kN/mm², so a GPa·mm⁴ is a thousandth of a N·m².
  Stiffness {
    modulus: @modulus,
    stretching: @modulus * area,
    bending: @modulus * second_moment / 1000.0,
    twisting: @shear_modulus * 2.0 * second_moment / 1000.0,
  }
}

// The millimeters that a kN stretches an extent by, with each short length of it as a spring in a
// row. It's infinite if there's no wall.
pub fn Laminate.give(self, extent: Extent, shape: Mandrel) -> F64 {
  shape.stretches(extent).sum(part => {
    (start, end) = (@at(part.from, shape).stretching, @at(part.to, shape).stretching)

    // EA changes evenly with the diameter, so such springs act as its logarithmic mean does.
    mean = if start == end { start } else { (end - start) / ((end - start) / start).log1p() }
    F64(part.length()) / mean
  })
}

// A material's matrix when its fibers run along the tube.
fn aligned(material: Material) -> Matrix {
  (along, across) = (gigapascals(material.along), gigapascals(material.across))
  poisson = F64(material.poisson.units) / 1000.0
  restraint = 1.0 - poisson * poisson * across / along
  Matrix {
    xx: along / restraint,
    yy: across / restraint,
    xy: poisson * across / restraint,
    ss: gigapascals(material.shear),
  }
}

// A ply's matrix at its own angle, by way of the invariants of Tsai and Pagano.
fn turned(ply: Ply) -> Matrix {
  q = aligned(ply.material)
  u1 = (3.0 * (q.xx + q.yy) + 2.0 * q.xy + 4.0 * q.ss) / 8.0
  u2 = (q.xx - q.yy) / 2.0
  u3 = (q.xx + q.yy - 2.0 * q.xy - 4.0 * q.ss) / 8.0
  u4 = (q.xx + q.yy + 6.0 * q.xy - 4.0 * q.ss) / 8.0
  twice = F64(2 * ply.angle).to_radians()
  Matrix {
    xx: u1 + u2 * twice.cos() + u3 * (2.0 * twice).cos(),
    yy: u1 - u2 * twice.cos() + u3 * (2.0 * twice).cos(),
    ss: (u1 - u4) / 2.0 - u3 * (2.0 * twice).cos(),
    xy: u4 - u3 * (2.0 * twice).cos(),
    xs: u2 / 2.0 * twice.sin() + u3 * (2.0 * twice).sin(),
    ys: u2 / 2.0 * twice.sin() - u3 * (2.0 * twice).sin(),
  }
}

fn gigapascals(modulus: Modulus) -> F64 { F64(modulus.units) / 100.0 }

fn Matrix.add(edit self, other: Matrix, share: F64) {
  @xx += other.xx * share
  @yy += other.yy * share
  @ss += other.ss * share
  @xy += other.xy * share
  @xs += other.xs * share
  @ys += other.ys * share
}

// Each modulus is one over an entry on the diagonal of the matrix's inverse.
fn Matrix.lengthwise_modulus(self) -> F64 { @determinant() / (@yy * @ss - @ys * @ys) }

fn Matrix.shear_modulus(self) -> F64 { @determinant() / (@xx * @yy - @xy * @xy) }

fn Matrix.determinant(self) -> F64 {
  @xx * (@yy * @ss - @ys * @ys) - @xy * (@xy * @ss - @ys * @xs) + @xs * (@xy * @ys - @yy * @xs)
}
