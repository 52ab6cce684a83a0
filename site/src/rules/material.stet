// A material is one kind of prepreg, described by the figures on its data sheet.
import fields
import json { Json }

// Lengths that need fractions are exact, and their `units` are microns.
pub type Millimeters = Decimal(3)
pub type Gigapascals = Decimal(2)
pub type Ratio = Decimal(3)

pub type Code = Text where is_code(it), "Use up to 8 letters and digits, and begin with a letter."
pub type Thickness = Millimeters where 0.01 <= it <= 2, "Enter 0.01 to 2 mm."
pub type ArealWeight = Int where 5 <= it <= 3000, "Enter a whole number from 5 to 3000."
pub type Modulus = Gigapascals where 0.1 <= it <= 1000, "Enter 0.1 to 1000 GPa."
pub type Poisson = Ratio where 0 <= it <= 0.5, "Enter 0 to 0.5."

// The figures are those of a cured ply, with its resin.
pub data Material {
  key code: Code,
  name: Text,
  thickness: Thickness,
  grams_per_square_meter: ArealWeight,
  along: Modulus,
  across: Modulus,
  shear: Modulus,
  poisson: Poisson,
} where across <= along, "It can't be stiffer across than along."

pub Material is Json, fields.Fields

fn is_code(text: Str) -> Bool {
  1 <= text.size <= 8
    and text[0] is 'a'..='z' | 'A'..='Z'
    and text.bytes.all(c => c is 'a'..='z' | 'A'..='Z' | '0'..='9')
}

pub fn Material.has_code(self, code: Str) -> Bool { @code.equals_no_case_ascii(code) }

// A cloth has fibers both ways, so it's nearly as stiff across as along. This only affects
// drawings.
pub fn Material.is_woven(self) -> Bool { @across * 2 > @along }

// These are typical figures to start from, and not those of any one product.
pub const standard_carbon = Material {
  code: "SM",
  name: "Standard modulus carbon",
  thickness: 0.125,
  grams_per_square_meter: 195,
  along: 130,
  across: 9,
  shear: 4.5,
  poisson: 0.3,
}

pub const stiff_carbon = Material {
  code: "HM",
  name: "High modulus carbon",
  thickness: 0.1,
  grams_per_square_meter: 160,
  along: 230,
  across: 7,
  shear: 4.5,
  poisson: 0.3,
}

pub const twill = Material {
  code: "TW",
  name: "3K carbon twill",
  thickness: 0.2,
  grams_per_square_meter: 305,
  along: 62,
  across: 62,
  shear: 4.2,
  poisson: 0.05,
}

pub const glass = Material {
  code: "GL",
  name: "Glass scrim",
  thickness: 0.08,
  grams_per_square_meter: 140,
  along: 22,
  across: 22,
  shear: 4,
  poisson: 0.13,
}

pub const stock: List<Material> = [standard_carbon, stiff_carbon, twill, glass]
