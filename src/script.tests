const every_line = """
  pilots Ada Bo
  voters Head Quay
  newcomers Tern
  seed -7
  network loss 10% repeats 5% delay 1ms..1.5s
  ask Head assign Aurora
  ask Quay finish Aurora
  ask Quay off Ada
  ask Tern on Ada
  ask Head voters +Tern -Head
  repeat 5 at Quay
  ask Tern withdraw 5
  ask Head assign Borealis urgent
  ask Quay cancel Borealis
  ask Tern rename Calipso Calypso
  crash Head
  start Tern
  split Head Tern
  cut Head Quay
  heal
  wait 250ms
  wait until change proposed
  wait until change confirmed
  settle
  settle Quay Tern
  show

  """

expect parse(every_line).text() == every_line

test "comments and blank lines are skipped, and the network's settings have defaults" {
  script = parse("# A test\n\nnewcomers B\npilots Ada # one\nvoters A\nnetwork delay 2s\ncrash A")
  expect script.harbor == Harbor { node_count: 2, founders: [1], pilots: ["Ada"] }
  expect script.commands
    == [:act(:network(Conditions { least_delay: 2s, most_delay: 2s })), :act(:crash(1))]
}

test "only LF or CRLF ends a line, so a comment that ends in a lone CR takes the next line" {
  script = parse("pilots Ada\r\nvoters A\n# A note\rcrash A\r\nheal")
  expect script.commands == [:act(:heal)]
}

type NameChar = letter | accented | hash | dash

fn NameChar.text(self) -> Str {
  match self {
    :letter => "x"
    :accented => "\u{e5}"
    :hash => "#"
    :dash => "-"
  }
}

const spaces: List<Text> = [" ", "\t", "\u{a0}", "\u{2003}", "\u{3000}"]

test "every name is read whole, and every comment is skipped" (rest: List<NameChar>, remark: Text) {
  name = "N" + rest.map(char => char.text()).join("")
  (space, comment) = (each(spaces), "#" + remark.replace("\n", ""))
  lines: List<Text> = [
    "pilots {name}",
    "voters {name}",
    "seed 1",
    "ask {name} assign {name}",
    "crash {name}",
  ]
  commented = lines.map(line => "{comment}\n{space}{comment}\n{line}{space}{comment}\n")
  expect parse(commented.join("")).text() == lines.join("\n") + "\n"
}

// The ships that a script asks a pilot for, cancels or finishes with, as the nodes are given them.
fn ships_in(requests: [Text]) -> List<Text> {
  lines = requests.map(request => "ask A {request}\n")
  parse("pilots Ada\nvoters A\n{lines.join("")}").commands.filter_map(command => {
    if command is :act(:ask(_, :assign(ship, _) | :cancel(ship) | :finish(ship))) {
      ship
    } else {
      none
    }
  })
}

// Each row is one letter, in all of its cases. No two rows are the same letter.
const letters: List<List<Text>> = [
  ["a", "A"],
  ["å", "Å", "a\u{30a}", "A\u{30a}"],
  ["s", "S"],
  ["ß", "ẞ"],
  ["σ", "ς", "Σ"],
  ["ж", "Ж"],
  ["ǆ", "ǅ", "Ǆ"],
  ["ǰ", "J\u{30c}"],     // Only the small one is a single character.
  ["i", "I", "ı", "İ"],  // I is the capital of i in English, and of ı in Turkish.
  ["𐐨", "𐐀"],
  ["'", "\u{2018}", "\u{2019}", "\u{2bc}"],  // The apostrophes count as one letter too.
]

// A letter and its case, for each place in a name.
type Spelling = List<(u8, u8)> where 1 <= it.size <= 4

fn rows_of(spelling: Spelling) -> List<Int> { spelling.map(((row, _)) => Int(row) % letters.size) }

fn spell(spelling: Spelling, shift: Int) -> Text {
  spelling
    .map(((row, case)) => {
      cases = letters[Int(row) % letters.size]
      copy cases[(Int(case) + shift) % cases.size]
    })
    .join("")
}

test "names are one ship just if their letters are the same in any case" (names: List<Spelling>) {
  // Each name comes twice, with each letter in another case the second time.
  typed = names.map(name => spell(name, 0)) + names.map(name => spell(name, 1))
  rows = (names + names).map(name => rows_of(name))
  verbs: List<Text> = ["finish", "assign", "assign", "cancel"]
  ships = ships_in(List.filled_by(typed.size, at => "{verbs[at % verbs.size]} {typed[at]}"))
  for at, ship in ships {
    first = rows.find(rows[at]) else panic("it's in the list")
    expect ship == unicode.nfc(typed[first])
  }

  expect ships.size == typed.size
}

// Those of Unicode's default ignorable characters that a script may have.
fn invisibles() -> List<Char> {
  ranges = unicode.property_ranges("Default_Ignorable_Code_Point") else panic("it's a property")
  var chars = List<Char>()
  for range in ranges.chunks(2) {
    for code in range[0]..=range[1] {
      if Char.of(u32(code)) is some(char) and not char.is_unsafe_to_print() { chars.push(char) }
    }
  }

  chars
}

// Each pair chooses a place and a character.
fn with_invisibles(name: [Char], pasted: [(u8, u16)]) -> Text {
  choices = invisibles()
  var chars = copy name
  for (at, choice) in pasted {
    chars.insert(Int(at) % (chars.size + 1), choices[Int(choice) % choices.size])
  }

  chars.map(char => "{char}").join("")
}

test "no invisible character makes a second ship, even between a letter and its accents" {
  expect invisibles().size > 4000
  for char in invisibles() {
    typed = [
      "{char}\u{1ead}i",
      "a{char}\u{302}\u{323}i",
      "a\u{302}{char}\u{323}I{char}\u{307}{char}",
    ]
    ships = ships_in(["assign \u{1ead}i"] + typed.map(name => "assign {name}"))
    expect ships == List.filled(4, "\u{1ead}i")
  }
}

test "a name is the same ship with any invisible characters, anywhere" (
  name: Spelling,
  pasted: List<(u8, u16)>,
) {
  (plain, messy) = (spell(name, 0), with_invisibles(spell(name, 1).char_list(), pasted))
  (first, second) = each((plain, messy), (messy, plain))
  expect ships_in(["assign {first}", "finish {second}"]) == List.filled(2, unicode.nfc(first))
}

test "pilots' and nodes' names are compared with their apostrophes and invisible characters" {
  names = "O'Neil O\u{2019}Neil O'\u{200b}Neil"
  script = parse("pilots {names}\nvoters {names}\nask O\u{2019}Neil off O'\u{200b}Neil")
  expect script.harbor.pilots.size == 3 and script.names.size == 3
  expect script.commands == [:act(:ask(1, :set_duty("O'\u{200b}Neil", false)))]
}

test "each letter in Unicode names the same ship as its capital and its small form" {
  for code in 0..0x20000 {
    letter = Char.of(u32(code)) else continue
    (capital, small) = (unicode.upper_char(letter), unicode.lower_char(letter))
    if capital == small { continue }
    ships = ships_in(["assign S{letter}", "assign S{capital}", "assign S{small}"])
    expect ships.all(ship => ship == ships[0])
  }
}

test "names that differ in more than the case of each letter are two ships" {
  (one, other) = each(("Åland", "Aland"), ("Straße", "STRASSE"), ("Barge#1", "Barge#2"))
  expect ships_in(["assign {one}", "assign {other}"]) == [one, other]
}

test "other names that look alike are two ships" {
  other = each("ONeil-2", "O`Neil-2", "O\u{b4}Neil-2", "O'Neil\u{2010}2", "\u{41e}'Neil-2")
  expect ships_in(["assign O'Neil-2", "assign {other}"]) == ["O'Neil-2", other]
}

// What's wrong with these lines, after a valid setup.
fn problem_with(lines: Str) -> Text? {
  _ = parse("pilots Ada\nvoters A B\n{lines}") catch e { return "{e.line_number}: {e.reason}" }
  none
}

test problem_with {
  "newcomers A"                    => "3: A is listed twice"
  "pilots Ada"                     => "3: Ada is listed twice"
  "pilots \u{c5}s A\u{30a}s"       => "3: \u{c5}s is listed twice"
  "newcomers C\u{a0}A"             => "3: A is listed twice"
  "heal\nvoters C"                 => "4: voters has to come before any action"
  "seed x"                         => "3: x isn't a seed"
  "crash C"                        => "3: there's no node called C"
  "settle A C"                     => "3: there's no node called C"
  "ask A sink Aurora"              => "3: can't understand: sink Aurora"
  "ask A assign S1 soon"           => "3: can't understand: assign S1 soon"
  "ask A assign S1 URGENT"         => "3: can't understand: assign S1 URGENT"
  "ask A assign S urgent urgent"   => "3: can't understand: assign S urgent urgent"
  "ask A rename"                   => "3: can't understand: rename"
  "ask A rename S1"                => "3: can't understand: rename S1"
  "ask A rename S1 S1"             => "3: S1 is listed twice"
  "ask A rename \u{c5}s a\u{30a}S" => "3: \u{c5}s is listed twice"
  "ask A voters B"                 => "3: expected +B to join or -B to leave"
  "ask A voters +B -B"             => "3: B is listed twice"
  "ask A off Ada\nrepeat 2 at A"   => "4: there's no request 2 yet"
  "network loss 101%"              => "3: 101% isn't a share from 0% to 100%"
  "network delay 2s..1s"           => "3: 2s..1s is backward"
  "network loss"                   => "3: can't understand: loss"
  "wait -1s"                       => "3: -1s isn't a length of time, such as 250ms or 2s"
  "ask A assign \u{1b}[2J"         => "3: the line has a control character"
  "ask A assign S\u{200e}"         => "3: the line has a control character"
  "ask A assign S\u{202e}"         => "3: the line has a control character"
}

// Each place where a request has a ship's name.
const name_places: List<Text> = [
  "assign _",
  "assign _ urgent",
  "cancel _",
  "finish _",
  "rename _ S",
  "rename S _",
]

test "a name is refused just where it would mislead, however it's spelled" (
  capitals: u8,
  pasted: List<(u8, u16)>,
) {
  word: Str = each("", "-", "urgent", "--", "-1", "\u{2013}", "'", "urgent-2", "urgen")
  var chars = word.char_list()
  for at, edit char in chars {
    if ((Int(capitals) >> at) & 1) == 1 { char = unicode.upper_char(char) }
  }

  (name, place) = (with_invisibles(chars, pasted), each(name_places))
  if name.is_empty() { return }
  expect problem_with("ask A {place.replace("_", name)}") == match (word, place[..]) {
    ("" | "-", _) => "3: {name} can't be a ship's name"
    ("urgent", "rename S _") => "3: a ship can't be renamed urgent"
    else => none
  }
}

test "only an earlier change of voters can be withdrawn" {
  earlier = "ask A assign S\nask A voters -B\nask A withdraw 2\nask B withdraw"
  expect problem_with("{earlier} 2") is none
  for id in [1, 3] {
    expect problem_with("{earlier} {id}") == "6: request {id} isn't a change of voters"
  }

  for id in [-1, 0, 4, 5] {
    expect problem_with("{earlier} {id}") == "6: there's no request {id} yet"
  }
}

expect parse("") fails Invalid { line_number: 1, reason: "expected a line such as: pilots Ada Bo" }
expect parse("pilots Ada\nheal") fails Invalid { line_number: 2, .. }
