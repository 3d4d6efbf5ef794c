// What a script holds, and how it's written out. parser.stet reads one.
import ./book { Order }
import ./node { Harbor }
import ./simulation { Action }
import ./voters { NodeId }

pub type Command = act(Action) | show

pub data Script {
  names: List<Text>,  // Each node's, in the order of their ids.
  harbor: Harbor,
  seed: Int,
  commands: List<Command> = [],
}

pub fn Script.text(self) -> Text {
  var lines: List<Text> = [
    "pilots {@harbor.pilots.join(" ")}",
    "voters {@spell(@harbor.founders, " ")}",
  ]

  newcomers = @names.filter(name => not @harbor.founders.any(node => @names[node] == name))
  if not newcomers.is_empty() { lines.push("newcomers {newcomers.join(" ")}") }
  lines.push("seed {@seed}")
  lines.append(@commands.map(command => match command {
    :act(action) => @action_text(action)
    :show => "show"
  }))

  lines.join("\n") + "\n"
}

pub fn Script.spell(self, nodes: [NodeId], separator: Str = ", ") -> Text {
  nodes.map(node => @names[node]).join(separator)
}

pub fn Script.action_text(self, action: Action) -> Text {
  match action {
    :ask(node, order) => "ask {@names[node]} {@order_text(order)}"
    :repeat(id, node) => "repeat {id} at {@names[node]}"
    :crash(node) => "crash {@names[node]}"
    :start(node) => "start {@names[node]}"
    :split(group) => "split {@spell(group, " ")}"
    :cut(a, b) => "cut {@names[a]} {@names[b]}"
    :heal => "heal"
    :network(set) =>
      "network loss {set.loss}% repeats {set.repeats}% delay {set.least_delay}..{set.most_delay}"
    :wait(length) => "wait {length}"
    :wait_until(milestone) => "wait until change {milestone.name}"
    :settle => "settle"
    :settle_among(group) => "settle {@spell(group, " ")}"
  }
}

fn Script.order_text(self, order: Order) -> Text {
  match order {
    :assign(ship, :ordinary) => "assign {ship}"
    :assign(ship, :urgent) => "assign {ship} urgent"
    :cancel(ship) => "cancel {ship}"
    :rename(ship, new_name) => "rename {ship} {new_name}"
    :finish(ship) => "finish {ship}"
    :set_duty(pilot, true) => "on {pilot}"
    :set_duty(pilot, false) => "off {pilot}"
    :change_voters(change) => {
      joining = change.join.map(node => "+{@names[node]}")
      leaving = change.leave.map(node => "-{@names[node]}")
      "voters {(joining + leaving).join(" ")}"
    }
    :withdraw(id) => "withdraw {id}"
  }
}
