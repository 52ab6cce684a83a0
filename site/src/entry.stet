// What's typed in a form's fields, by their names. It's read by the rules of the record's own type.
import fields { Fields }
import ./words

pub type Entry { texts: Map<Text, Text>, typed_in: Set<Text> = Set() }

pub fn Entry.of<T: Fields>(record: T) -> Entry {
  texts = Map.of(
    fields.values(record),
    field => (
      field.name,
      if field.value is :decimal(_, _) { words.without_zeros(field.text) } else { field.text },
    ),
  )
  Entry { texts }
}

pub fn Entry.text(self, name: Str) -> Str { @texts.get(name) else "" }

pub fn Entry.set(edit self, name: Str, text: Str) {
  @texts[name] = text
  @typed_in.add(name)
}

// Takes the record's figures for the fields that haven't been typed in.
pub fn Entry.follow<T: Fields>(edit self, record: T) {
  for name, text in Entry.of(record).texts {
    if not @typed_in.has(name) { @texts[name] = text }
  }
}

pub fn Entry.read<T: Fields + Owned>(self) -> T? { fields.read<T>(@respelled<T>()) }

// What's wrong with each field that can't be read.
pub fn Entry.problems<T: Fields + Owned>(self) -> Map<Text, Text> {
  var found = Map<Text, Text>()
  for field in fields.inspect<T>(@respelled<T>()) {
    problem = field.problem else continue
    found[field.name] = explain(problem, field.kind, @text(field.name).trim())
  }

  found
}

fn explain(problem: fields.FieldError, kind: fields.Kind, text: Str) -> Text {
  match problem {
    :required => "Fill this in."
    :unreadable if could_mark_thousands(text) => if kind is :decimal(_) {
      "The comma could mark thousands. Write a point, or leave it out."
    } else {
      "Enter a whole number. Leave out the comma."
    }
    :unreadable if kind is :decimal(places) => "Enter a number, with up to {places} decimals."
    :unreadable => "Enter a whole number."
    :breaks(_) => "{problem}"
  }
}

fn Entry.respelled<T: Fields + Owned>(self) -> Map<Text, Text> {
  var texts = copy @texts
  for field in fields.blank<T> {
    if field.kind is :decimal(_) { texts[field.name] = with_point(@text(field.name).trim()) }
  }

  texts
}

// Some phones only offer a comma for fractions. In 1,000 it could mean either, so that's refused.
fn with_point(number: Str) -> Text {
  if could_mark_thousands(number) { number } else { number.replace(",", ".") }
}

const digits = ascii_set("0123456789")

// Whether this is a number whose first comma has just three digits after it.
fn could_mark_thousands(text: Str) -> Bool {
  (whole, some(rest)) = text.cut(',') else return false
  whole != "0" and rest.bytes.skip(0, digits) == 3 and text.replace(",", "").to_float() is not none
}

expect ["31,75", "0,125", "1,000", "2.5"].map(with_point) == ["31.75", "0.125", "1,000", "2.5"]
