// Writes out a generated layup, in any of the spellings that README.md gives, and lays its plies by
// hand as it goes. It shares no code with the reader, and has to agree with it on every ply.
import ./helpers { comma_mistake, mistake_in, plies_of, problem_in, test_tube }
import ./material
import ./notation
import ./ply { Extent, Span }
import ./stack
import ./tube { Length }

table Sign     | spelling: Str | first: Int | is_pair: Bool {
  unsigned     | ""            | 1          | false
  plus         | "+"           | 1          | false
  hyphen       | "-"           | -1         | false
  minus        | "−"           | -1         | false
  plus_over    | "±"           | 1          | true
  plus_beside  | "+-"          | 1          | true
  plus_slash   | "+/-"         | 1          | true
  minus_over   | "∓"           | -1         | true
  minus_beside | "-+"          | -1         | true
  minus_slash  | "-/+"         | -1         | true
}

table Times  | spelling: Str {
  letter     | "x"
  cross      | "×"
  star       | "*"
  underscore | "_"
}

table Gap    | spelling: Str {
  tight      | ""
  space      | " "
  tab        | "\t"
  hard_space | "\u{a0}"
}

table Separator  | spelling: Str {
  slash          | "/"
  comma          | ","
  line           | "\n"
  windows_lines  | "\r\n\r\n"
  slash_and_line | "/\n"
  comment        | "# 45/[±30] @\n"
}

type Degrees = Int where 0 <= it <= 90
type Count = Int where 1 <= it <= 3
type Stock = Int where 0 <= it <= 3
type Offset = Int where -40 <= it <= 40

data Item {
  material: Stock?,
  body: Body,
  shorthand: List<Shorthand>,
  patch: Patch?,
  is_marked: Bool,
}

type Body = angle(Sign, Degrees) | group(Item, List<(Separator, Item)>, Count?)
type Shorthand = repeat(Times, Count) | mirror(is_subscript: Bool) | odd_mirror(is_subscript: Bool)

data Patch { from: Start, to: Stop, step: Offset?, per: Count? }
type Start = zero | past_zero(Offset) | mid(Offset?)
type Stop = end(Offset?) | mid(Offset?)

// A ply, with the bytes of the code where its angle and its patch are.
data Laid {
  angle: Int,
  material: Text,
  from: Int,
  to: Int,
  code: (Int, Int),
  patch_code: (Int, Int)? = none,
}

// `is_refused` is set once something has been written that README.md doesn't allow.
type Builder { length: Int, gap: Gap, in_capitals: Bool, code: Text = "", is_refused: Bool = false }

// Returns where the token starts.
fn Builder.write(edit self, token: Str) -> ignorable Int {
  @code += @gap.spelling
  start = @code.size
  @code += if @in_capitals { token.upper_ascii() } else { token.lower_ascii() }
  if @code.bytes[max(start - 2, 0)..] is ['0'..='9', ',', '0'..='9', ..] { @is_refused = true }
  start
}

fn Builder.lay_all(
  edit self,
  first: Item,
  rest: [(Separator, Item)],
  outer: Str,
  depth: Int,
) -> List<Laid> {
  var plies = @lay(first, outer, depth)
  for (separator, item) in rest[..min(rest.size, 3)] {
    @write(separator.spelling)
    plies.append(@lay(item, outer, depth))
  }

  if plies.size > 200 { @is_refused = true }
  plies
}

fn Builder.lay(edit self, item: Item, outer: Str, depth: Int) -> List<Laid> {
  var fiber: Text = outer
  if item.material is some(index) {
    fiber = ["SM", "HM", "TW", "GL"][index]
    @write(fiber + if item.is_marked { ":" } else { " " })
  }

  var plies = match item.body {
    :angle(sign, degrees) => @lay_angle(sign, degrees, fiber, item.is_marked)
    :group(first, rest, count) => {
      if depth == 12 { @is_refused = true }
      @write(if item.is_marked { "(" } else { "[" })
      inside = @lay_all(first, rest, fiber, depth + 1)
      @write(if item.is_marked { ")" } else { "]" })
      if count is some(times) { @code += "{times}" }
      List.filled(count else 1, inside).flat_map(each => each)
    }
  }

  for shorthand in item.shorthand[..min(item.shorthand.size, 2)] { @apply(shorthand, edit plies) }
  if item.patch is some(patch) { @apply_patch(patch, edit plies) }

  // This is still too many, and keeps a deep nest quick.
  plies.truncate(min(plies.size, 201))
  plies
}

fn Builder.lay_angle(
  edit self,
  sign: Sign,
  degrees: Int,
  fiber: Str,
  is_marked: Bool,
) -> List<Laid> {
  start = @write("{sign.spelling}{degrees}{if is_marked { "°" } else { "" }}")
  var plies = List<Laid>()
  for i in 0..if sign.is_pair { 2 } else { 1 } {
    angle = degrees * if i == 0 { sign.first } else { -sign.first }
    plies.push(Laid {
      angle: if angle == -90 { 90 } else { angle },
      material: fiber,
      from: 0,
      to: @length,
      code: (start, @code.size),
    })
  }

  plies
}

fn Builder.apply(edit self, shorthand: Shorthand, edit plies: List<Laid>) {
  before = copy plies
  match shorthand {
    :repeat(times, count) => {
      @write(times.spelling)
      @write("{count}")
      for _ in 1..count { plies.extend(before) }
    }
    :mirror(is_subscript) => {
      @write(if is_subscript { "_s" } else { "s" })
      for i in reverse 0..before.size { plies.push(before[i]) }
    }
    :odd_mirror(is_subscript) => {
      @write(if is_subscript { "_o" } else { "o" })
      if before.size == 1 { @is_refused = true }
      for i in reverse 0..before.size - 1 { plies.push(before[i]) }
    }
  }
}

fn Builder.apply_patch(edit self, patch: Patch, edit plies: List<Laid>) {
  start = @write("@")
  var from = match patch.from {
    :zero => @place("0", 0, none)
    :past_zero(offset) => @place("{offset.abs()}", offset.abs(), none)
    :mid(offset) => @place("mid", @length.floor_div(2), offset)
  }

  @write("..")
  var to = match patch.to {
    :end(offset) => @place("end", @length, offset.map(it => -it.abs()))
    :mid(offset) => @place("mid", @length.floor_div(2), offset)
  }

  per = patch.per else 1
  if patch.step is some(step) {
    @write("step")
    if step < 0 { @write_signed(step) } else { @write("{step}") }
    if patch.per is not none { @write("per {per}") }
  }

  (is_free_on_left, is_free_on_right) = (from != 0, to != @length)
  for i in 0..plies.size {
    if plies[i].patch_code is not none or not 0 <= from < to <= @length { @is_refused = true }
    plies[i] = Laid { ..plies[i], from, to, patch_code: (start, @code.size) }
    if patch.step is some(step) and (i + 1) % per == 0 {
      if is_free_on_left { from += step }
      if is_free_on_right { to -= step }
    }
  }
}

fn Builder.place(edit self, name: Str, at: Int, offset: Int?) -> Int {
  @write(name)
  if offset is some(distance) { @write_signed(distance) }
  at + (offset else 0)
}

fn Builder.write_signed(edit self, number: Int) {
  @write(if number >= 0 { "+" } else if @in_capitals { "−" } else { "-" })
  @write("{number.abs()}")
}

fn read_back(code: Str, length: Length) -> List<Laid>? {
  layup = notation.parse(code, material.stock, Extent { from: 0, to: length }) catch _ {
    return none
  }

  stack.expand(layup).map(ply => Laid {
    angle: ply.angle,
    material: ply.material.code,
    from: ply.extent.from,
    to: ply.extent.to,
    code: (ply.code.start, ply.code.end),
    patch_code: ply.patch_code.map(span => (Int(span.start), Int(span.end))),
  })
}

test "any layup, in any spelling, is read as it's laid by hand" (
  first: Item,
  rest: List<(Separator, Item)>,
  length: Length,
  gap: Gap,
  in_capitals: Bool,
) {
  var builder = Builder { length, gap, in_capitals }
  by_hand = builder.lay_all(first, rest, "SM", 0)
  if builder.is_refused {
    expect read_back(builder.code, length) is none
  } else {
    expect read_back(builder.code, length) == by_hand
  }
}

// A layup that can be read on the test tube. Items that would make it a mistake are left out.
fn sound_code(items: [Item], gap: Gap) -> Text {
  var code = "# 45/[±30] @"
  for item in items[..min(items.size, 4)] {
    var builder = Builder { length: test_tube.length, gap, in_capitals: true, code: "{code}\n" }
    if builder.lay(item, "SM", 0).size <= 50 and not builder.is_refused { code = builder.code }
  }

  code
}

test "a comma in any number of any layup is underlined, and one in a comment changes nothing" (
  items: List<Item>,
  gap: Gap,
  fraction: u8,
) {
  code = sound_code(items, gap)
  for at in 1..=code.size {
    if not code.bytes[at - 1].is_digit() { continue }
    written = "{code[..at]},{fraction}{code[at..]}"
    if code[..at].split('\n').list().last()?.has('#') == true {
      expect plies_in(written) == plies_in(code)
    } else {
      expect mistake_in(written) == comma_mistake(at)
    }
  }
}

test "zeros before any angle of any layup are underlined, and before other numbers change nothing" (
  items: List<Item>,
  gap: Gap,
  zeros: Count,
) {
  code = sound_code(items, gap)
  angles = plies_of(code).map(ply => ply.code)
  for at in 1..code.size {
    if code.bytes[at - 1].is_digit() or not code.bytes[at].is_digit() { continue }
    written = "{code[..at]}{"0".repeat(zeros)}{code[at..]}"
    if angles.first_where(span => span.start <= at < span.end) is some(angle) {
      expect mistake_in(written)?.code == Span { start: angle.start, end: angle.end + zeros }
      expect problem_in(written).ends_with("Write a repeat as in 0x2.")
    } else {
      expect plies_in(written) == plies_in(code)
    }
  }
}

// What might be written straight after a patch, where only a separator may be.
type Stray = shorthand(Shorthand, List<Shorthand>) | step(Offset) | item(Item)

test "whatever strays after any patch is underlined where it starts, and told about what it is" (
  items: List<Item>,
  per: Count?,
  stray: Stray,
  gap: Gap,
  in_capitals: Bool,
) {
  patched = "{sound_code(items[..min(items.size, 3)], gap)}\n±45 @0..90 step 10"
  start = if per is some(count) { "{patched} per {count} " } else { "{patched} " }
  var builder = Builder { length: test_tube.length, gap, in_capitals, code: start }
  advice: Str = match stray {
    :shorthand(first, rest) => {
      var plies = List<Laid>()
      for shorthand in [first] + rest[..min(rest.size, 2)] { builder.apply(shorthand, edit plies) }
      "Write a repeat or a mirror before the @, or put the patch in brackets."
    }
    :step(distance) => {
      builder.write("step")
      builder.write("{distance}")
      "A patch has only one step."
    }
    :item(item) => {
      _ = builder.lay(item, "SM", 0)
      "Expected / or a new line before this."
    }
  }

  found = mistake_in(builder.code) else panic("it should be refused")
  expect found.message == advice and found.code.start == start.size + gap.spelling.size
}

// Leaves out where each ply is written.
fn plies_in(code: Str) -> List<(Int, Text, Int, Int)> {
  plies = read_back(code, test_tube.length) else panic("it can't be read")
  plies.map(ply => (ply.angle, Text(ply.material), ply.from, ply.to))
}
