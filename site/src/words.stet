// How figures are written on the page.
import ./rules/balance { Balance }
import ./rules/material { Millimeters }
import ./rules/ply { Extent, Ply }

// As in "+45°", "−30°" or "90°".
pub fn angle(ply: Ply) -> Text {
  claim result == match ply.angle {
    0 | 90 => "{ply.angle}°"
    1..=89 => "+{ply.angle}°"
    else => "−{-ply.angle}°"
  }

  sign = if not ply.is_slanted() { "" } else if ply.angle > 0 { "+" } else { "−" }
  "{sign}{ply.angle.abs()}°"
}

// As in "+45° HM".
pub fn kind(ply: Ply) -> Text { "{angle(ply)} {ply.material.code}" }

pub fn extent(extent: Extent) -> Text { place(extent.from, extent.to) }

// A dash would be hard to read beside a minus sign.
pub fn place(from: Int, to: Int) -> Text {
  if from < 0 { "−{-from} to {to}" } else { "{from}–{to}" }
}

expect [place(-1, 640), place(0, 620), place(80, 175)] == ["−1 to 640", "0–620", "80–175"]

pub table balance(balance: Balance) -> Str {
  :balanced   => "Balanced"
  :unbalanced => "Unbalanced"
  :bare       => "Bare"
}

claim every verdict: Balance { (balance(verdict) == "Balanced") == (verdict == :balanced) }

pub fn millimeters(microns: Int) -> Text { without_zeros("{Millimeters.units(microns)}") }

// Shortens a number that has a decimal point, so that 1.250 is 1.25 and 30.000 is 30.
pub fn without_zeros(decimal: Str) -> Text {
  var text: Text = decimal
  while text.ends_with("0") { text.truncate(text.size - 1) }
  text.strip_suffix(".") else text
}

expect [millimeters(1250), millimeters(30_000), millimeters(0)] == ["1.25", "30", "0"]
