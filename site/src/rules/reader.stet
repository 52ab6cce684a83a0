// Reads the tokens of a layup's code, and remembers where each one was.
import scan
import ./ply { Span }

pub data Problem { message: Text, code: Span }

pub fn problem(message: Str, code: Span) -> Problem { Problem { message, code } }

const digits = ascii_set("0123456789")
const letters = ascii_set_where(c => c is 'a'..='z' | 'A'..='Z')
const name_bytes = ascii_set_where(c => c is 'a'..='z' | 'A'..='Z' | '0'..='9')

// No count, angle or position comes near this, so larger numbers can all be read as it.
const huge = 1_000_000

// The scanner always rests on a token, a line's end or the end of the code.
pub type Reader { code: Str, scanner: scan.Scanner, last: Span = Span { start: 0, end: 0 } }

pub fn Reader.new(code: Str) -> Reader {
  var input = Reader { code, scanner: scan.new(code) }
  input.skip_spaces()
  input
}

pub fn Reader.offset(self) -> Size { @scanner.offset() }

pub fn Reader.last_token(self) -> Span { @last }

pub fn Reader.span_since(self, start: Size) -> Span { Span { start, end: @last.end } }

pub fn Reader.is_at_end(self) -> Bool { @scanner.is_at_end() }

pub fn Reader.is_at_line_end(self) -> Bool { @sees(["\n"]) }

// Whether a digit follows the last token, with no space between.
pub fn Reader.touches_digit(self) -> Bool {
  @offset() == @last.end and @scanner.peek_byte() is some('0'..='9')
}

// Whether the next number has two or more digits, and starts with 0.
pub fn Reader.sees_leading_zero(self) -> Bool { @scanner.rest.bytes is ['0', '0'..='9', ..] }

// Whether a word such as SM is next: two letters, of which the second starts none of these symbols.
pub fn Reader.sees_word(self, symbols: [Str]) -> Bool {
  [first, second, ..] = @scanner.rest.bytes else return false
  letters.has(first) and letters.has(second) and @spelled_at(@offset() + 1, symbols) is none
}

// Whether one of these spellings is next, in capitals or not.
pub fn Reader.sees(self, spellings: [Str]) -> Bool { @spelled_at(@offset(), spellings) is not none }

pub fn Reader.eat(edit self, spellings: [Str]) -> Bool {
  start = @offset()
  size = @spelled_at(start, spellings) else return false
  _ = @scanner.eat(@code[start..start + size])
  @end_token(start)
  true
}

pub fn Reader.eat_name(edit self) -> Text? {
  if not letters.has(try @scanner.peek_byte()) { return none }
  start = @offset()
  name: Text = @scanner.eat_while(name_bytes)
  @end_token(start)
  name
}

pub fn Reader.whole_number(edit self, if_missing: Str) -> Size {
  start = @offset()
  written: Text = @scanner.eat_while(digits)
  if @is_at_comma_in_number() {
    fail @problem_here("Numbers are whole. Separate plies with /, or with a comma and a space.")
  }

  if written.is_empty() { fail @problem_here(if_missing) }
  if @sees(["."]) and not @sees([".."]) {
    _ = @scanner.eat(".")
    @scanner.skip_while(digits)
    @end_token(start)
    fail problem("Use a whole number here.", @last)
  }

  @end_token(start)
  min(written.to_int() else huge, huge)
}

pub fn Reader.skip_blank_lines(edit self) {
  while @scanner.eat("\n") { @skip_spaces() }
}

// A problem with the next word or character. If the line has ended, it's put on the last token,
// so that there's something to underline.
pub fn Reader.problem_here(self, message: Str) -> Problem {
  if @is_at_end() or @is_at_line_end() { return problem(message, @last) }
  var ahead = copy @scanner
  if ahead.eat_while(name_bytes).is_empty() { _ = ahead.next() }
  problem(message, Span { start: @offset(), end: ahead.offset() })
}

pub fn Reader.problem_since(self, start: Size, message: Str) -> Problem {
  problem(message, @span_since(start))
}

// A comma between digits could as well mark a fraction or thousands as separate two plies.
fn Reader.is_at_comma_in_number(self) -> Bool {
  @offset() > 0 and @code.bytes[@offset() - 1..] is ['0'..='9', ',', '0'..='9', ..]
}

// Returns the size of the first spelling that starts at this byte.
fn Reader.spelled_at(self, start: Size, spellings: [Str]) -> Size? {
  rest = @code.bytes[start..]
  spellings.first_where(
    word => word.size <= rest.size and rest[..word.size].equals_no_case_ascii(word)
  )?.size
}

fn Reader.end_token(edit self, start: Size) {
  @last = Span { start, end: @offset() }
  @skip_spaces()
}

fn Reader.skip_spaces(edit self) {
  _ = @scanner.eat_chars_while(c => c is ' ' | '\t' | '\r' | '\u{a0}')
  if @scanner.eat("#") { _ = @scanner.eat_until('\n') }
}
