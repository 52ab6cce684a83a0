import ./helpers { comma_advice }
import ./rules/material { Material }

// What's said of this text in one of a material's fields. They have 3 decimals, 2 or none.
fn advice_on(name: Str, text: Str) -> Text? {
  var typed = Entry.of(material.twill)
  typed.set(name, text)
  typed.problems<Material>().get(name)
}

const decimal_fields: List<Text> = ["thickness", "along", "across", "shear", "poisson"]

type Whole = Int where 0 <= it <= 999
type Places = Int where 1 <= it <= 5

test "a figure is told about its comma if that could mark thousands, and is otherwise read as with a point" (
  whole: Whole,
  digits: u16,
  places: Places,
) {
  fraction = Int(digits).zero_pad(5)[5 - places..]
  for name in decimal_fields {
    advice = advice_on(name, " {whole},{fraction} ")
    if places == 3 and whole > 0 {
      expect advice == comma_advice
    } else {
      expect advice == advice_on(name, "{whole}.{fraction}") and advice != comma_advice
    }
  }
}

test "no figure with its thousands marked is just told to enter a number, or a whole one" (
  first: Whole,
  rest: Whole,
) {
  if first == 0 { return }
  figure = "{first},{rest.zero_pad(3)}"
  for name in decimal_fields {
    for ending in ["", ".5", ",000"] { expect advice_on(name, figure + ending) == comma_advice }
  }

  // A point would be refused here too.
  expect advice_on("grams_per_square_meter", figure) == "Enter a whole number. Leave out the comma."
}

test "text that isn't a figure isn't told about its comma" {
  for text in ["a,bcd", "1,2x4", "x,000", "1,000 mm"] {
    expect advice_on("thickness", text) == "Enter a number, with up to 3 decimals."
  }

  expect advice_on("grams_per_square_meter", "19,5") == "Enter a whole number."
}
