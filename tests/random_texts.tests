// Makes random JSON texts without the JSON library, whose trees can't hold a repeated name or half
// a surrogate pair.
import random { Rng }

// A string as JavaScript has it, in UTF-16. Two are the same string just when they're equal.
pub type Units = List<Int>

// `sent` has any spelling, and `upgraded` is the same value as an upgrade should write it. `repeat`
// is the path from the value to the first name that its object has had already.
pub data Value { sent: Text = "", upgraded: Text = "", repeat: Text? = none }

const units: List<Int> = [0xD83D, 0xD83E, 0xDE00, 0xFFFD, 0xE9, 'a', '"', '\\', '/', ',', '[', '}']

pub fn random_units(edit rng: Rng) -> Units {
  // Few enough are common that names often match, or nearly do.
  count = if rng.below(3) == 0 { units.size } else { 4 }
  List.filled_by([0, 1, 1, 1, 2, 2, 3][rng.below(7)], _ => units[rng.below(count)])
}

pub fn random_value(edit rng: Rng, depth: Int) -> Value {
  match rng.below(if depth == 0 { 2 } else { 5 }) {
    0 => {
      word: Text = ["null", "true", "-1.10", "1E+400"][rng.below(4)]
      Value { sent: word, upgraded: word }
    }
    1 => {
      text = random_units(edit rng)
      Value { sent: any_spelling(edit rng, text), upgraded: spelling(text) }
    }
    2 => random_list(edit rng, depth)
    else => random_object(edit rng, depth)
  }
}

fn random_list(edit rng: Rng, depth: Int) -> Value {
  var list = Value {}
  list.add(edit rng, "[")
  for index in 0..rng.below(4) {
    if index > 0 { list.add(edit rng, ",") }
    list.add_value(random_value(edit rng, depth - 1), "[{index}]")
  }

  list.add(edit rng, "]")
  list
}

pub fn random_object(edit rng: Rng, depth: Int) -> Value {
  var object = Value {}, names = List<Units>()
  object.add(edit rng, "\{")
  for index in 0..rng.below(5) {
    name = random_units(edit rng)
    if names.has(name) { object.repeat = object.repeat else ".{shown(name)}" }
    names.push(name)

    if index > 0 { object.add(edit rng, ",") }
    object.add_value(Value { sent: any_spelling(edit rng, name), upgraded: spelling(name) }, "")
    object.add(edit rng, ":")
    object.add_value(random_value(edit rng, depth - 1), ".{shown(name)}")
  }

  object.add(edit rng, "}")
  object
}

fn Value.add(edit self, edit rng: Rng, mark: Str) {
  space = ["", "", " ", "\r\n\t"][rng.below(4)]
  @sent.add("{space}{mark}{space}")
  @upgraded.add(mark)
}

fn Value.add_value(edit self, inner: Value, path: Str) {
  @sent.add(inner.sent)
  @upgraded.add(inner.upgraded)
  @repeat = @repeat else inner.repeat.map(rest => "{path}{rest}")
}

// Splits a string into its characters and the halves that are left over.
fn characters(text: Units) -> List<Units> {
  var all = List<Units>()
  for unit in text {
    if unit is 0xDC00..=0xDFFF and all.last() is some([0xD800..=0xDBFF]) {
      all[all.size - 1].push(unit)
    } else {
      all.push([unit])
    }
  }

  all
}

// Returns none for a half.
fn char_of(character: Units) -> Char? {
  [high, low] = character else return Char.of(u32(character[0]))
  Char.of(u32(0x10000 + (high - 0xD800) * 0x400 + low - 0xDC00))
}

// A name as a path shows it.
pub fn shown(name: Units) -> Text {
  characters(name).map(character => "{char_of(character) else '\u{FFFD}'}").join("")
}

pub fn spelling(text: Units) -> Text { "\"{characters(text).map(shortest).join("")}\"" }

fn shortest(character: Units) -> Text {
  c = char_of(character) else return "\\u{character[0].hex(4)}"
  if c is '"' | '\\' { "\\{c}" } else { "{c}" }
}

pub fn any_spelling(edit rng: Rng, text: Units) -> Text {
  parts = characters(text).map(character => match rng.below(3) {
    0 => shortest(character).replace("/", `\/`)
    1 => character.map(unit => "\\u{unit.hex(4)}").join("")
    else => character.map(unit => "\\u{unit.hex(4).upper_ascii()}").join("")
  })

  "\"{parts.join("")}\""
}
