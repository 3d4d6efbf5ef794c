// These tests go through whole scripts, so they also check that every request uses the rules.
import ./parser { parse, problem_with }

// The ships that a script asks a pilot for, cancels or finishes with, as the nodes are given them.
fn ships_in(requests: [Text]) -> List<Text> {
  lines = requests.map(request => "ask A {request}\n")
  parse("pilots Ada\nvoters A\n{lines.join("")}").commands.filter_map(command => {
    if command is :act(:ask(_, :assign(ship, _) | :cancel(ship) | :finish(ship))) {
      ship
    } else {
      none
    }
  })
}

// Each row is one letter, in all of its cases. No two rows are the same letter.
const letters: List<List<Text>> = [
  ["a", "A"],
  ["å", "Å", "a\u{30a}", "A\u{30a}"],
  ["s", "S"],
  ["ß", "ẞ"],
  ["σ", "ς", "Σ"],
  ["ж", "Ж"],
  ["ǆ", "ǅ", "Ǆ"],
  ["ǰ", "J\u{30c}"],     // Only the small one is a single character.
  ["i", "I", "ı", "İ"],  // I is the capital of i in English, and of ı in Turkish.
  ["𐐨", "𐐀"],
  ["'", "\u{2018}", "\u{2019}", "\u{2bc}"],  // The apostrophes count as one letter too.
]

// A letter and its case, for each place in a name.
type Spelling = List<(u8, u8)> where 1 <= it.size <= 4

fn rows_of(spelling: Spelling) -> List<Int> { spelling.map(((row, _)) => Int(row) % letters.size) }

fn spell(spelling: Spelling, shift: Int) -> Text {
  spelling
    .map(((row, case)) => {
      cases = letters[Int(row) % letters.size]
      copy cases[(Int(case) + shift) % cases.size]
    })
    .join("")
}

test "names are one ship just if their letters are the same in any case" (names: List<Spelling>) {
  // Each name comes twice, with each letter in another case the second time.
  typed = names.map(name => spell(name, 0)) + names.map(name => spell(name, 1))
  rows = (names + names).map(name => rows_of(name))
  verbs: List<Text> = ["finish", "assign", "assign", "cancel"]
  ships = ships_in(List.filled_by(typed.size, at => "{verbs[at % verbs.size]} {typed[at]}"))
  for at, ship in ships {
    first = rows.find(rows[at]) else panic("it's in the list")
    expect ship == unicode.nfc(typed[first])
  }

  expect ships.size == typed.size
}

// Those of Unicode's default ignorable characters that a script may have.
fn invisibles() -> List<Char> {
  ranges = unicode.property_ranges("Default_Ignorable_Code_Point") else panic("it's a property")
  var chars = List<Char>()
  for range in ranges.chunks(2) {
    for code in range[0]..=range[1] {
      if Char.of(u32(code)) is some(char) and not char.is_unsafe_to_print() { chars.push(char) }
    }
  }

  chars
}

// Each pair chooses a place and a character.
fn with_invisibles(name: [Char], pasted: [(u8, u16)]) -> Text {
  choices = invisibles()
  var chars = copy name
  for (at, choice) in pasted {
    chars.insert(Int(at) % (chars.size + 1), choices[Int(choice) % choices.size])
  }

  chars.map(char => "{char}").join("")
}

test "no invisible character makes a second ship, even between a letter and its accents" {
  expect invisibles().size > 4000
  for char in invisibles() {
    typed = [
      "{char}\u{1ead}i",
      "a{char}\u{302}\u{323}i",
      "a\u{302}{char}\u{323}I{char}\u{307}{char}",
    ]
    ships = ships_in(["assign \u{1ead}i"] + typed.map(name => "assign {name}"))
    expect ships == List.filled(4, "\u{1ead}i")
  }
}

test "a name is the same ship with any invisible characters, anywhere" (
  name: Spelling,
  pasted: List<(u8, u16)>,
) {
  (plain, messy) = (spell(name, 0), with_invisibles(spell(name, 1).char_list(), pasted))
  (first, second) = each((plain, messy), (messy, plain))
  expect ships_in(["assign {first}", "finish {second}"]) == List.filled(2, unicode.nfc(first))
}

test "pilots' and nodes' names are compared with their apostrophes and invisible characters" {
  names = "O'Neil O\u{2019}Neil O'\u{200b}Neil"
  script = parse("pilots {names}\nvoters {names}\nask O\u{2019}Neil off O'\u{200b}Neil")
  expect script.harbor.pilots.size == 3 and script.names.size == 3
  expect script.commands == [:act(:ask(1, :set_duty("O'\u{200b}Neil", false)))]
}

test "each letter in Unicode names the same ship as its capital and its small form" {
  for code in 0..0x20000 {
    letter = Char.of(u32(code)) else continue
    (capital, small) = (unicode.upper_char(letter), unicode.lower_char(letter))
    if capital == small { continue }
    ships = ships_in(["assign S{letter}", "assign S{capital}", "assign S{small}"])
    expect ships.all(ship => ship == ships[0])
  }
}

test "names that differ in more than the case of each letter are two ships" {
  (one, other) = each(("Åland", "Aland"), ("Straße", "STRASSE"), ("Barge#1", "Barge#2"))
  expect ships_in(["assign {one}", "assign {other}"]) == [one, other]
}

test "other names that look alike are two ships" {
  other = each("ONeil-2", "O`Neil-2", "O\u{b4}Neil-2", "O'Neil\u{2010}2", "\u{41e}'Neil-2")
  expect ships_in(["assign O'Neil-2", "assign {other}"]) == ["O'Neil-2", other]
}

// Each place where a request has a ship's name.
const name_places: List<Text> = [
  "assign _",
  "assign _ urgent",
  "cancel _",
  "finish _",
  "rename _ S",
  "rename S _",
]

test "a name is refused just where it would mislead, however it's spelled" (
  capitals: u8,
  pasted: List<(u8, u16)>,
) {
  word: Str = each("", "-", "urgent", "--", "-1", "\u{2013}", "'", "urgent-2", "urgen")
  var chars = word.char_list()
  for at, edit char in chars {
    if ((Int(capitals) >> at) & 1) == 1 { char = unicode.upper_char(char) }
  }

  (name, place) = (with_invisibles(chars, pasted), each(name_places))
  if name.is_empty() { return }
  expect problem_with("ask A {place.replace("_", name)}") == match (word, place[..]) {
    ("" | "-", _) => "3: {name} can't be a ship's name"
    ("urgent", "rename S _") => "3: a ship can't be renamed urgent"
    else => none
  }
}
