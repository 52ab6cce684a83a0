// A ply is one layer of fiber, wrapped once round the tube.
import ./material { Material }

pub const max_length = 3000

// Whole millimeters from the tube's left end.
pub type Position = Int where 0 <= it <= max_length

// Degrees from the tube's axis. There's no -90, since that's the same direction as 90.
pub type Angle = Int where -90 < it <= 90

// A stretch of the tube, from `from` up to `to`.
pub data Extent { from: Position, to: Position } where from < to

// A stretch of the layup's code, in bytes.
pub data Span { start: Size, end: Size }

pub data Ply {
  angle: Angle,
  material: Material,
  extent: Extent,
  // Where its angle is written, and where its patch is, if it's in one.
  code: Span,
  patch_code: Span? = none,
}

pub fn Extent.length(self) -> Int { @to - @from }

// Whether it includes the millimeter that starts at `at`.
pub fn Extent.covers(self, at: Int) -> Bool { @from <= at < @to }

pub fn Ply.is_slanted(self) -> Bool { @angle != 0 and @angle != 90 }

pub fn Ply.microns(self) -> Int { @material.thickness.units }
