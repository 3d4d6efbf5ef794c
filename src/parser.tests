const every_line = """
  pilots Ada Bo
  voters Head Quay
  newcomers Tern
  seed -7
  network loss 10% repeats 5% delay 1ms..1.5s
  ask Head assign Aurora
  ask Quay finish Aurora
  ask Quay off Ada
  ask Tern on Ada
  ask Head voters +Tern -Head
  repeat 5 at Quay
  ask Tern withdraw 5
  ask Head assign Borealis urgent
  ask Quay cancel Borealis
  ask Tern rename Calipso Calypso
  crash Head
  start Tern
  split Head Tern
  cut Head Quay
  heal
  wait 250ms
  wait until change proposed
  wait until change confirmed
  settle
  settle Quay Tern
  show

  """

expect parse(every_line).text() == every_line

test "comments and blank lines are skipped, and the network's settings have defaults" {
  script = parse("# A test\n\nnewcomers B\npilots Ada # one\nvoters A\nnetwork delay 2s\ncrash A")
  expect script.harbor == Harbor { node_count: 2, founders: [1], pilots: ["Ada"] }
  expect script.commands
    == [:act(:network(Conditions { least_delay: 2s, most_delay: 2s })), :act(:crash(1))]
}

test "only LF or CRLF ends a line, so a comment that ends in a lone CR takes the next line" {
  script = parse("pilots Ada\r\nvoters A\n# A note\rcrash A\r\nheal")
  expect script.commands == [:act(:heal)]
}

type NameChar = letter | accented | hash | dash

fn NameChar.text(self) -> Str {
  match self {
    :letter => "x"
    :accented => "\u{e5}"
    :hash => "#"
    :dash => "-"
  }
}

const spaces: List<Text> = [" ", "\t", "\u{a0}", "\u{2003}", "\u{3000}"]

test "every name is read whole, and every comment is skipped" (rest: List<NameChar>, remark: Text) {
  name = "N" + rest.map(char => char.text()).join("")
  (space, comment) = (each(spaces), "#" + remark.replace("\n", ""))
  lines: List<Text> = [
    "pilots {name}",
    "voters {name}",
    "seed 1",
    "ask {name} assign {name}",
    "crash {name}",
  ]
  commented = lines.map(line => "{comment}\n{space}{comment}\n{line}{space}{comment}\n")
  expect parse(commented.join("")).text() == lines.join("\n") + "\n"
}

// What's wrong with these lines, after a valid setup.
pub fn problem_with(lines: Str) -> Text? {
  _ = parse("pilots Ada\nvoters A B\n{lines}") catch e { return "{e.line_number}: {e.reason}" }
  none
}

test problem_with {
  "newcomers A"                    => "3: A is listed twice"
  "pilots Ada"                     => "3: Ada is listed twice"
  "pilots \u{c5}s A\u{30a}s"       => "3: \u{c5}s is listed twice"
  "newcomers C\u{a0}A"             => "3: A is listed twice"
  "heal\nvoters C"                 => "4: voters has to come before any action"
  "seed x"                         => "3: x isn't a seed"
  "crash C"                        => "3: there's no node called C"
  "settle A C"                     => "3: there's no node called C"
  "ask A sink Aurora"              => "3: can't understand: sink Aurora"
  "ask A assign S1 soon"           => "3: can't understand: assign S1 soon"
  "ask A assign S1 URGENT"         => "3: can't understand: assign S1 URGENT"
  "ask A assign S urgent urgent"   => "3: can't understand: assign S urgent urgent"
  "ask A rename"                   => "3: can't understand: rename"
  "ask A rename S1"                => "3: can't understand: rename S1"
  "ask A rename S1 S1"             => "3: S1 is listed twice"
  "ask A rename \u{c5}s a\u{30a}S" => "3: \u{c5}s is listed twice"
  "ask A voters B"                 => "3: expected +B to join or -B to leave"
  "ask A voters +B -B"             => "3: B is listed twice"
  "ask A off Ada\nrepeat 2 at A"   => "4: there's no request 2 yet"
  "network loss 101%"              => "3: 101% isn't a share from 0% to 100%"
  "network delay 2s..1s"           => "3: 2s..1s is backward"
  "network loss"                   => "3: can't understand: loss"
  "wait -1s"                       => "3: -1s isn't a length of time, such as 250ms or 2s"
  "ask A assign \u{1b}[2J"         => "3: the line has a control character"
  "ask A assign S\u{200e}"         => "3: the line has a control character"
  "ask A assign S\u{202e}"         => "3: the line has a control character"
}

test "only an earlier change of voters can be withdrawn" {
  earlier = "ask A assign S\nask A voters -B\nask A withdraw 2\nask B withdraw"
  expect problem_with("{earlier} 2") is none
  for id in [1, 3] {
    expect problem_with("{earlier} {id}") == "6: request {id} isn't a change of voters"
  }

  for id in [-1, 0, 4, 5] {
    expect problem_with("{earlier} {id}") == "6: there's no request {id} yet"
  }
}

expect parse("") fails Invalid { line_number: 1, reason: "expected a line such as: pilots Ada Bo" }
expect parse("pilots Ada\nheal") fails Invalid { line_number: 2, .. }
