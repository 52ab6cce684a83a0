// Turns spans of a layup's code into lines and columns, which is how an editor counts.
import ./rules/ply { Span }

// The part of one line that a span covers, with what's on each side. Lines count from 1.
pub data Excerpt { line: Size, before: Text, inside: Text, after: Text }

pub fn excerpts(code: Str, span: Span) -> List<Excerpt> {
  var found = List<Excerpt>(), line_start = 0
  for index, text in code.split('\n') {
    (start, end) = (max(span.start - line_start, 0), min(span.end - line_start, text.size))
    if start < end {
      (before, inside, after) = (text[..start], text[start..end], text[end..])
      found.push(Excerpt { line: index + 1, before, inside, after })
    }

    line_start += text.size + 1
  }

  found
}

test "a span is split at the ends of lines" {
  expect excerpts("±5\n[0\n\n9]s", Span { start: 5, end: 10 }) == [
    Excerpt { line: 2, before: "[", inside: "0", after: "" },
    Excerpt { line: 4, before: "", inside: "9]", after: "s" },
  ]
}
