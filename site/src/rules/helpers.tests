import ./material
import ./notation
import ./ply { Extent, Ply }
import ./reader { Problem }
import ./stack

pub const tube = Extent { from: 0, to: 600 }

// The plies of a 600 mm tube, in the stock materials.
pub fn plies_of(code: Str) -> List<Ply> { stack.expand(notation.parse(code, material.stock, tube)) }

// The text that's underlined in a code that can't be read, and what's said about it.
pub fn problem_in(code: Str) -> Text {
  _ = plies_of(code) catch Problem(found) {
    return "{code[found.code.start..found.code.end]} → {found.message}"
  }

  "no problem"
}
