// How repeats and mirrors are spelled.
import ./reader { Reader }

pub const repeat: [Str] = ["x", "×", "*", "_"]
pub const mirror: [Str] = ["s", "_s"]
pub const odd_mirror: [Str] = ["o", "_o"]

const all: [Str] = repeat + mirror + odd_mirror

// Whether a repeat or a mirror is next. `sx2` starts with one, but `SM` is a word.
pub fn is_next(input: Reader) -> Bool { input.sees(all) and not input.sees_word(all) }
