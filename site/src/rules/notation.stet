// Reads a layup's code.
//
//     layup    = item, with "/", "," or a new line between each two
//     item     = material? (angle | "[" layup "]" count?) ("x" count | "_"? ("s" | "o"))* patch?
//     angle    = ("+" | "-" | "±" | "∓")? degrees
//     patch    = "@" position ".." position ("step" distance ("per" count)?)?
//     position = millimeters | ("mid" | "end") (("+" | "-") millimeters)?
//
// A "," can't have a digit directly on each side, and degrees can't have a leading 0.
import ./material { Material }
import ./patch
import ./ply { Angle, Extent, Ply }
import ./reader { Reader }
import ./shorthand
import ./stack { Stack }

// This is several times the thickest bicycle tube, and stops a slip such as x5000 from hanging.
pub const max_plies = 200

const max_nesting = 12

// What a ply is like, unless its code says otherwise.
type Defaults { material: Material, extent: Extent, depth: Int = 0 }

// Plies that name no material are of the first one.
pub fn parse(code: Str, materials: [Material], tube: Extent) -> Stack {
  require not materials.is_empty()
  claim if succeeds { can_be_laid(result, materials, tube) }

  var input = Reader(code)
  layup = read_layup(edit input, materials, Defaults { material: materials[0], extent: tube })
  if not input.is_at_end() { fail input.problem_here("This bracket was never opened.") }
  layup
}

pub spec fn can_be_laid(layup: Stack, materials: [Material], tube: Extent) -> Bool {
  stack.written_order(layup).size <= max_plies and every ply in stack.written_order(layup) {
    materials.has(ply.material) and lies_on(ply, tube)
  }
}

// No ply hangs off the tube, and only a patch stops short of an end.
pub spec fn lies_on(ply: Ply, tube: Extent) -> Bool {
  ply.extent.to <= tube.to and (ply.extent == tube or ply.patch_code is not none)
}

// Reads up to a closing bracket, or to the end.
fn read_layup(edit input: Reader, materials: [Material], defaults: Defaults) -> Stack {
  proved require materials.has(defaults.material)
  claim if succeeds { can_be_laid(result, materials, defaults.extent) }

  var items = List<Stack>(), plies = 0
  input.skip_blank_lines()
  while not is_at_close(input) {
    invariant plies == items.flat_map(part => stack.written_order(part)).size

    start = input.offset()
    item = read_item(edit input, materials, defaults)
    plies += stack.expand(item).size
    if plies > max_plies { fail too_many(input, start) }
    items.push(item)
    read_separator(edit input)
  }

  :sequence(items)
}

fn is_at_close(input: Reader) -> Bool { input.is_at_end() or input.sees(["]", ")"]) }

fn read_separator(edit input: Reader) {
  if input.eat(["/", ","]) {
    slash = input.last_token()
    input.skip_blank_lines()
    if is_at_close(input) {
      fail reader.problem("Another ply has to follow this.", slash)
    }
  } else if input.is_at_line_end() {
    input.skip_blank_lines()
  } else if input.sees(["step"]) {
    fail input.problem_here("Only a patch can be stepped, as in [±45]2 @0..120 step 10.")
  } else if not is_at_close(input) {
    fail input.problem_here("Expected / or a new line before this.")
  }
}

fn read_item(edit input: Reader, materials: [Material], outer: Defaults) -> Stack {
  proved require materials.has(outer.material)
  claim if succeeds { can_be_laid(result, materials, outer.extent) }

  start = input.offset()
  defaults = Defaults {
    ..outer,
    material: read_material(edit input, materials) else outer.material,
  }

  item = if input.sees(["[", "("]) {
    read_group(edit input, materials, defaults)
  } else {
    read_angle(edit input, defaults)
  }

  full = read_shorthand(edit input, item, start)
  if input.sees(["@"]) { patch.read(edit input, full, defaults.extent) } else { full }
}

fn read_material(edit input: Reader, materials: [Material]) -> Material? {
  code = try input.eat_name()
  found = materials.first_where(known => known.has_code(code)) else {
    codes = materials.map(known => Text(known.code)).join(", ")
    fail reader.problem("There's no material called {code}. You have {codes}.", input.last_token())
  }

  _ = input.eat([":"])
  found
}

fn read_group(edit input: Reader, materials: [Material], defaults: Defaults) -> Stack {
  proved require materials.has(defaults.material)
  claim if succeeds { can_be_laid(result, materials, defaults.extent) }

  closer: Str = if input.sees(["["]) { "]" } else { ")" }
  _ = input.eat(["[", "("])
  opener = input.last_token()
  if defaults.depth >= max_nesting {
    fail reader.problem("Brackets can only go {max_nesting} deep.", opener)
  }

  group = read_layup(edit input, materials, Defaults { ..defaults, depth: defaults.depth + 1 })
  if not input.eat([closer]) {
    fail reader.problem("This bracket needs its {closer}.", opener)
  }

  if group is :sequence([]) {
    fail input.problem_since(opener.start, "These brackets are empty.")
  }

  // In [0/90]2 the count needs no x, but after a space it could be an angle that lacks its slash.
  if input.touches_digit() { read_repeat(edit input, group, opener.start) } else { group }
}

fn read_angle(edit input: Reader, defaults: Defaults) -> Stack {
  start = input.offset()
  signs = read_signs(edit input)
  has_leading_zero = input.sees_leading_zero()
  degrees = input.whole_number("Expected an angle, such as 0, -45 or ±30.")
  _ = input.eat(["°"])

  // A subscript often pastes as a plain digit, which turns 0₂ into 02.
  if has_leading_zero {
    fail input.problem_since(start, "An angle can't have a leading 0. Write a repeat as in 0x2.")
  }

  if degrees > 90 { fail input.problem_since(start, "Angles go from -90 to 90.") }

  code = input.span_since(start)
  :sequence(signs.map(sign => {
    angle = Angle(if degrees == 90 { 90 } else { sign * degrees })
    Stack.single(Ply { angle, material: defaults.material, extent: defaults.extent, code })
  }))
}

// Returns a sign for each ply, so ± has two.
fn read_signs(edit input: Reader) -> List<Int> {
  if input.eat(["±", "+-", "+/-"]) { return [1, -1] }
  if input.eat(["∓", "-+", "-/+"]) { return [-1, 1] }
  if input.eat(["-", "−"]) { return [-1] }
  _ = input.eat(["+"])
  [1]
}

// Each repeat or mirror applies to all that's on its left.
fn read_shorthand(edit input: Reader, take written: Stack, start: Size) -> Stack {
  claim if succeeds { only_rearranges(result, old written) }

  var item = written
  while not input.sees(["step"]) {
    invariant only_rearranges(item, old written)

    if input.eat(shorthand.mirror) {
      item = :mirror(item)
    } else if input.eat(shorthand.odd_mirror) {
      if stack.expand(item).size == 1 {
        fail reader.problem("An odd mirror needs at least two plies.", input.last_token())
      }

      item = :odd_mirror(item)
    } else if input.eat(shorthand.repeat) {
      item = read_repeat(edit input, item, start)
    } else {
      break
    }

    if stack.expand(item).size > max_plies { fail too_many(input, start) }
  }

  item
}

fn read_repeat(edit input: Reader, take item: Stack, start: Size) -> Stack {
  claim if succeeds { only_rearranges(result, old item) }

  times = input.whole_number("Expected how many times to repeat, as in 0x3.")
  if times == 0 {
    fail reader.problem("A repeat has to be 1 or more.", input.last_token())
  }

  if stack.expand(item).size * times > max_plies { fail too_many(input, start) }
  if times == 1 { item } else { :repeat(item, times) }
}

// It has no ply that the part hasn't, and hasn't grown past the limit.
spec fn only_rearranges(whole: Stack, part: Stack) -> Bool {
  stack.written_order(whole).size <= max(max_plies, stack.written_order(part).size)
    and every ply in stack.written_order(whole) { stack.written_order(part).has(ply) }
}

fn too_many(input: Reader, start: Size) -> reader.Problem {
  input.problem_since(start, "That makes more than {max_plies} plies.")
}
