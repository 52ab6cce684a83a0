// A tube is what a builder writes down: its mandrel, its layup and the rules of his shop.
import fields
import json { Json }
import ./material { Millimeters }
import ./ply { Extent }

pub type Length = Int where 10 <= it <= ply.max_length, "Enter a whole number from 10 to 3000."
pub type Diameter = Millimeters where 2 <= it <= 300, "Enter 2 to 300 mm."
pub type Distance = Int where 0 <= it <= ply.max_length, "Enter a whole number from 0 to 3000."
pub type ShortLength = Int where 0 <= it <= 100, "Enter a whole number from 0 to 100."
pub type PlyLimit = Int where 1 <= it <= 50, "Enter a whole number from 1 to 50."

pub data Tube {
  key id: Int,
  name: Text,
  code: Text,
  length: Length = 500,
  // This is the mandrel's diameter at the left end, and so the tube's bore there.
  mandrel: Diameter = 30,
  // The taper is kept as it was entered, even if it doesn't fit. mandrel.stet says what it means.
  end_diameter: Diameter? = none,
  taper_from: Distance? = none,
  taper_to: Distance? = none,
  // Each ply is cut this much wider than one wrap, for its seam.
  overlap: ShortLength = 5,
  // This much is sawn off each end once it has cured. Every other size is the finished tube's.
  trim: ShortLength = 0,
  // More than `most_ending` plies mustn't end within `ending_within` millimeters of each other.
  most_ending: PlyLimit = 2,
  ending_within: ShortLength = 5,
}

pub Tube is Json, fields.Fields

pub fn Tube.extent(self) -> Extent { Extent { from: 0, to: @length } }

pub fn Tube.title(self) -> Str {
  if @name.is_blank() { "Unnamed tube" } else { @name.trim() }
}
