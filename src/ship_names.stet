// The rules for ships' names in a script. The nodes compare names exactly, so they're only ever
// given one spelling of each ship.
import unicode
import ./parser { Problem }

pub type ShipNames { first_spellings: Map<Text, Text> = Map() }  // By `ship_key`.

pub fn ShipNames.new() -> ShipNames { ShipNames {} }

// How the script first spelled the ship that has this name.
pub fn ShipNames.spelling(edit self, name: Str) -> Text {
  key = ship_key(name)

  // A line with just this ship would be shown as if it were empty.
  if key.is_empty() or key == "-" { fail Problem { reason: "{name} can't be a ship's name" } }
  @first_spellings.get_or_insert(key, name)
}

// The spellings of a ship's old name and its new one.
pub fn ShipNames.renaming(edit self, old_name: Str, new_name: Str) -> (Text, Text) {
  (from, to) = (@spelling(old_name), @spelling(new_name))
  if from == to { fail Problem { reason: "{from} is listed twice" } }

  // The answer would read as if the ship had become urgent.
  if ship_key(to) == "urgent" { fail Problem { reason: "a ship can't be renamed urgent" } }
  (from, to)
}

// Two names are the same ship just if they have the same key. That's so when they only differ in
// their capitals, their kinds of apostrophe, their invisible characters or how accents were typed.
fn ship_key(name: Str) -> Text {
  // What's invisible goes first, since it may stand between a letter and its accents.
  var plain = ""
  for char in name.chars {
    if unicode.is_default_ignorable(char) { continue }
    is_apostrophe = char is '\u{2018}' | '\u{2019}' | '\u{2bc}'
    plain.push_char(if is_apostrophe { '\'' } else { char })
  }

  // Accents are taken apart, since some letters only have a composed form in one case.
  folded = unicode.fold_simple(unicode.nfd(plain))

  // Unicode's folding leaves out Turkish, where ı goes with I, and İ with i.
  folded.replace("ı", "i").replace("i\u{307}", "i")
}
