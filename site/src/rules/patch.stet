// Reads the part of a code that cuts plies short, such as `@0..120 step 15 per 2`.
import ./ply { Extent, Span }
import ./reader { Reader }
import ./shorthand
import ./stack { Stack }

// After every `per` plies, the patch gets shorter by `millimeters` at each of its free edges.
type Step { millimeters: Int = 0, per: Size = 1 } where per > 0

// The next token is the "@".
pub fn read(edit input: Reader, take part: Stack, tube: Extent) -> Stack {
  // Each of the part's plies is given an extent, on the tube.
  claim if succeeds {
    result is :patch(inner, extents, _)
      and inner == old part
      and extents.size == stack.written_order(inner).size
      and every extent in extents { extent.to <= tube.to }
  }

  start = input.offset()
  _ = input.eat(["@"])
  first = read_extent(edit input, tube)
  step = if input.eat(["step"]) { read_step(edit input) } else { Step {} }
  code = input.span_since(start)
  if input.eat(["step"]) {
    fail reader.problem("A patch has only one step.", input.last_token())
  }

  if shorthand.is_next(input) {
    fail input.problem_here(
      "Write a repeat or a mirror before the @, or put the patch in brackets."
    )
  }

  plies = stack.expand(part)
  if plies.any(ply => ply.patch_code is not none) {
    fail reader.problem("This patch has another one inside it.", code)
  }

  extents = stepped(first, step, plies.size, tube, code)
  :patch(part, extents, code)
}

// The extent of each of a patch's plies. A problem is put on `code`.
fn stepped(first: Extent, step: Step, count: Size, tube: Extent, code: Span) -> List<Extent> {
  // It's refused just when a ply would have no length, or would hang off the tube.
  claim succeeds == every i in 0..count {
    0 <= left_edge(i, first, step, tube) < right_edge(i, first, step, tube) <= tube.to
  }

  claim if succeeds {
    result.size == count and every i, extent in result {
      extent.from == left_edge(i, first, step, tube)
        and extent.to == right_edge(i, first, step, tube)
    }
  }

  var extents = List<Extent>()
  for i in 0..count {
    (from, to) = inset(first, step.millimeters * (i / step.per), tube)
    if from >= to {
      fail reader.problem("These steps leave nothing of its ply {i + 1}.", code)
    }

    if from < 0 or to > tube.to {
      fail reader.problem("These steps run off the tube at its ply {i + 1}.", code)
    }

    extents.push(Extent { from, to })
  }

  extents
}

spec fn left_edge(index: Int, first: Extent, step: Step, tube: Extent) -> Int {
  if first.from == tube.from { return first.from }
  first.from + index / step.per * step.millimeters
}

spec fn right_edge(index: Int, first: Extent, step: Step, tube: Extent) -> Int {
  if first.to == tube.to { return first.to }
  first.to - index / step.per * step.millimeters
}

// An edge that's at an end of the tube stays there.
fn inset(extent: Extent, by: Int, tube: Extent) -> (Int, Int) {
  from = if extent.from == tube.from { Int(extent.from) } else { extent.from + by }
  to = if extent.to == tube.to { Int(extent.to) } else { extent.to - by }
  (from, to)
}

fn read_extent(edit input: Reader, tube: Extent) -> Extent {
  start = input.offset()
  from = read_position(edit input, tube)
  if not input.eat([".."]) { fail input.problem_here("Expected two dots, as in @0..120.") }
  to = read_position(edit input, tube)
  if from >= to {
    fail input.problem_since(start, "A patch has to end after it starts.")
  }

  Extent { from, to }
}

fn read_position(edit input: Reader, tube: Extent) -> ply.Position {
  start = input.offset()
  position = if input.eat(["end"]) {
    tube.to + read_offset(edit input)
  } else if input.eat(["mid"]) {
    tube.to / 2 + read_offset(edit input)
  } else {
    Int(input.whole_number("Expected a place on the tube, such as 120, mid or end-80."))
  }

  if position < 0 or position > tube.to {
    fail input.problem_since(start, "That's off the tube, which runs from 0 to {tube.to} mm.")
  }

  position
}

fn read_offset(edit input: Reader) -> Int {
  if input.sees(["+", "-", "−"]) { read_distance(edit input) } else { 0 }
}

fn read_distance(edit input: Reader) -> Int {
  sign = if input.eat(["+"]) or not input.eat(["-", "−"]) { 1 } else { -1 }
  sign * input.whole_number("Expected a number of millimeters.")
}

fn read_step(edit input: Reader) -> Step {
  millimeters = read_distance(edit input)
  if not input.eat(["per"]) { return Step { millimeters } }
  per = input.whole_number("Expected how many plies to a step, as in step 15 per 2.")
  if per == 0 {
    fail reader.problem("A step needs 1 or more plies.", input.last_token())
  }

  Step { millimeters, per }
}
