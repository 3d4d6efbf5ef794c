// Reads a script. README.md lists the lines that one may have.
import time
import unicode
import ./book { Order }
import ./network { Conditions, Percent }
import ./node { Harbor }
import ./script { Command, Script }
import ./ship_names { ShipNames }
import ./simulation { Action, Milestone }
import ./voters { Change, NodeId }

pub data Invalid { line_number: Int, reason: Text }

// What's wrong with one line.
pub data Problem { reason: Text }

// What has been read so far.
type Parser {
  pilots: List<Text> = [],
  names: List<Text> = [],
  founders: List<NodeId> = [],
  seed: Int = 1,
  commands: List<Command> = [],
  orders: List<Order> = [],  // One for each request.
  ships: ShipNames = ShipNames.new(),
}

pub fn parse(text: Str) -> Script {
  var parser = Parser {}
  lines = text.lines()
  for index, line in lines {
    parser.read(without_comment(line)) catch problem {
      fail Invalid { line_number: index + 1, reason: problem.reason }
    }
  }

  if parser.missing_setup() is some(reason) { fail Invalid { line_number: lines.size + 1, reason } }
  Parser { pilots, names, founders, seed, commands, .. } = take parser
  Script { harbor: Harbor { node_count: names.size, founders, pilots }, names, seed, commands }
}

// A # only starts a comment where a word could start.
fn without_comment(line: Str) -> Str {
  var is_in_word = false
  for (at, char) in unicode.char_indices(line) {
    if char == '#' and not is_in_word { return line[..at] }
    is_in_word = not char.is_space()
  }

  line
}

fn Parser.missing_setup(self) -> Text? {
  if @pilots.is_empty() { return "expected a line such as: pilots Ada Bo" }
  if @founders.is_empty() { return "expected a line such as: voters Head Quay Tern" }
  none
}

fn Parser.read(edit self, line: Str) {
  if line.words().any(word => word.chars.any(char => char.is_unsafe_to_print())) {
    fail Problem { reason: "the line has a control character" }
  }

  // A name has to be the same text however its accents, and the spaces around it, were typed.
  composed = unicode.nfc(line)
  words = unicode.words(composed)
  match words {
    [] => {}
    ["pilots" | "voters" | "newcomers" | "seed", ..] => @read_setup(words)
    else => {
      if @missing_setup() is some(reason) { fail Problem { reason } }
      command: Command = if words is ["show"] { :show } else { :act(@action(words)) }
      if command is :act(:ask(_, order)) { @orders.push(order) }
      @commands.push(command)
    }
  }
}

fn Parser.read_setup(edit self, words: [Str]) {
  if not @commands.is_empty() {
    fail Problem { reason: "{words[0]} has to come before any action" }
  }

  match words {
    ["pilots", _, ..] => for name in words[1..] { add_name(edit @pilots, name) }
    ["newcomers", _, ..] => for name in words[1..] { add_name(edit @names, name) }
    ["voters", _, ..] => for name in words[1..] {
      @founders.push(@names.size)
      add_name(edit @names, name)
    }
    ["seed", seed] => @seed = seed.to_int() else fail Problem { reason: "{seed} isn't a seed" }
    else => fail not_understood(words)
  }
}

fn add_name(edit names: List<Text>, name: Str) {
  if names.has(name) { fail Problem { reason: "{name} is listed twice" } }
  names.push(name)
}

fn Parser.action(edit self, words: [Str]) -> Action {
  match words {
    ["ask", name, _, ..] => :ask(@node(name), @order(words[2..]))
    ["repeat", id, "at", name] => :repeat(@request_id(id), @node(name))
    ["crash", name] => :crash(@node(name))
    ["start", name] => :start(@node(name))
    ["split", _, ..] => :split(words[1..].map(name => @node(name)))
    ["cut", a, b] => :cut(@node(a), @node(b))
    ["heal"] => :heal
    ["network", ..] => :network(conditions(words[1..]))
    ["wait", length] => :wait(duration(length))
    ["wait", "until", "change", milestone] =>
      :wait_until(Milestone.from_name(milestone) else fail not_understood(words))
    ["settle"] => :settle
    ["settle", _, ..] => :settle_among(words[1..].map(name => @node(name)))
    else => fail not_understood(words)
  }
}

fn Parser.order(edit self, words: [Str]) -> Order {
  match words {
    ["assign", ship] => :assign(@ships.spelling(ship), :ordinary)
    ["assign", ship, "urgent"] => :assign(@ships.spelling(ship), :urgent)
    ["cancel", ship] => :cancel(@ships.spelling(ship))
    ["rename", ship, new_name] => {
      (from, to) = @ships.renaming(ship, new_name)
      :rename(from, to)
    }
    ["finish", ship] => :finish(@ships.spelling(ship))
    ["on", pilot] => :set_duty(pilot, true)
    ["off", pilot] => :set_duty(pilot, false)
    ["voters", _, ..] => :change_voters(@change(words[1..]))
    ["withdraw", id] => :withdraw(@change_id(id))
    else => fail not_understood(words)
  }
}

fn Parser.change(self, words: [Str]) -> Change {
  var change = Change {}
  for word in words {
    name = word.strip_prefix("+")
      else word.strip_prefix("-")
      else fail Problem { reason: "expected +{word} to join or -{word} to leave" }
    node = @node(name)
    if change.join.has(node) or change.leave.has(node) {
      fail Problem { reason: "{name} is listed twice" }
    }

    if word.starts_with("+") { change.join.push(node) } else { change.leave.push(node) }
  }

  change
}

fn Parser.node(self, name: Str) -> NodeId {
  @names.find(name) else fail Problem { reason: "there's no node called {name}" }
}

fn Parser.request_id(self, word: Str) -> Size {
  if word.to_int() is some(id) and 1 <= id <= @orders.size { return id }
  fail Problem { reason: "there's no request {word} yet" }
}

fn Parser.change_id(self, word: Str) -> Size {
  id = @request_id(word)
  if @orders[id - 1] is :change_voters(_) { return id }
  fail Problem { reason: "request {word} isn't a change of voters" }
}

fn conditions(words: [Str]) -> Conditions {
  var chosen = Conditions {}
  for pair in words.chunks(2) {
    match pair {
      ["loss", share] => chosen.loss = percent(share)
      ["repeats", share] => chosen.repeats = percent(share)
      ["delay", range] => {
        (from, to) = range.cut_text("..")
        (least_delay, most_delay) = (duration(from), duration(to else from))
        if least_delay > most_delay { fail Problem { reason: "{range} is backward" } }
        chosen = Conditions { ..chosen, least_delay, most_delay }
      }
      else => fail not_understood(pair)
    }
  }

  chosen
}

fn percent(word: Str) -> Percent {
  if word.strip_suffix("%")?.to_int() is some(number) and 0 <= number <= 100 { return number }
  fail Problem { reason: "{word} isn't a share from 0% to 100%" }
}

fn duration(word: Str) -> Duration {
  if time.parse_duration(word) is some(length) and length >= 0s { return length }
  fail Problem { reason: "{word} isn't a length of time, such as 250ms or 2s" }
}

fn not_understood(words: [Str]) -> Problem {
  Problem { reason: "can't understand: {words.join(" ")}" }
}
