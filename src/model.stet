// A second, plain version of the harbor's rules, which the audit checks the nodes against. It
// shares their types but none of their logic, and should stay that way: one slip mustn't change
// both.
//
// Where the roster keeps a queue, this gives out numbered tickets, and the lowest is next in turn.
import ./book { Answer, Request }
import ./line { Priority }
import ./roster { Outcome, Pilot }
import ./voters { Change, NodeId }

data Holder { pilot: Pilot, ticket: Int }

// Urgent tickets sort before ordinary ones, and then by when they were drawn.
data ShipTicket { is_ordinary: Bool, number: Size }

ShipTicket is Ordered

pub type Model {
  holders: List<Holder>,
  next_ticket: Int,
  pub readonly served: Map<Text, Text> = Map(),
  arrivals: List<Text> = [],                    // The ship that drew each ticket for the line.
  ship_tickets: Map<Text, ShipTicket> = Map(),  // Each waiting ship's.
  waiting: List<ShipTicket> = [],               // The tickets that are still in line, lowest first.
  pub readonly cancelled: Set<Text> = Set(),
  pub readonly successors: Map<Text, Text> = Map(),  // What each retired name was changed to.
  pub readonly voters: List<NodeId>,
  pub readonly answers: Map<Size, Answer> = Map(),
  pub readonly withdrawn: Set<Size> = Set(),
}

pub fn Model.new(pilots: [Text], voters: [NodeId]) -> Model {
  holders =
    List.filled_by(pilots.size, ticket => Holder { pilot: Pilot { name: pilots[ticket] }, ticket })
  Model { holders, next_ticket: pilots.size, voters }
}

pub fn Model.rotation(self) -> List<Pilot> {
  @holders.sorted_by(holder => holder.ticket).map(holder => holder.pilot)
}

pub fn Model.line(self) -> List<Text> { @waiting.map(ticket => @arrivals[ticket.number]) }

pub fn Model.waiting_count(self) -> Int { @waiting.size }

pub fn Model.urgent_count(self) -> Int {
  @waiting.partition_point(ticket => not ticket.is_ordinary)
}

pub fn Model.number_in_line(self, ship: Text) -> Int? {
  ticket = try @ship_tickets.get(ship)
  @waiting.partition_point(other => other <= ticket)
}

pub fn Model.apply(edit self, request: Request) {
  if @answers.has(request.id) { return }
  answer: Answer = match request.order {
    :assign(name, _) | :cancel(name) | :finish(name) | :rename(name, _) if @successors.has(name) =>
      :roster(:was_renamed(name, @successors[name]))
    :rename(_, name) if @successors.has(name) => :roster(:was_renamed(name, @successors[name]))
    :assign(ship, priority) => :roster(@assign(ship, priority))
    :cancel(ship) => :roster(@cancel(ship))
    :rename(ship, new_name) => :roster(@rename(ship, new_name))
    :finish(ship) => :roster(@finish(ship))
    :set_duty(name, is_on_duty) => :roster(@set_duty(name, is_on_duty))
    :change_voters(_) if @withdrawn.has(request.id) => :change_withdrawn
    :change_voters(change) => @change_voters(change)
    :withdraw(id) => {
      if not @answers.has(id) { @withdrawn.add(id) }
      if @withdrawn.has(id) { :withdrawn(id) } else { :too_late(id) }
    }
  }

  @answers[request.id] = answer
}

fn Model.assign(edit self, ship: Text, priority: Priority) -> Outcome {
  if @cancelled.has(ship) { return :was_cancelled }
  if @served.get(ship) is some(name) { return :already_assigned(name) }
  if @number_in_line(ship) is some(number) {
    if not (priority == :urgent and @ship_tickets[ship].is_ordinary) {
      return :already_waiting(number)
    }

    @leave_line(ship)
    return :now_urgent(@join_line(ship, :urgent))
  }

  // Every ship joins the line here, even if it's then served at once.
  number = @join_line(ship, priority)
  if @serve() == ship { :assigned(@served[ship]) } else { :waits(number) }
}

fn Model.cancel(edit self, ship: Text) -> Outcome {
  if @served.has(ship) { return :too_late_to_cancel(@served[ship]) }
  @leave_line(ship)
  @cancelled.add(ship)
  :cancelled
}

// The ship's ticket is made out to the new name.
fn Model.rename(edit self, ship: Text, new_name: Text) -> Outcome {
  number = @number_in_line(ship) else return :not_waiting
  if @cancelled.has(new_name) { return :name_in_use(:cancelled) }
  if @served.has(new_name) { return :name_in_use(:served) }
  if @ship_tickets.has(new_name) { return :name_in_use(:waiting) }
  ticket = @ship_tickets.swap_remove(ship) else panic("a waiting ship has a ticket")
  @ship_tickets[new_name] = ticket
  @arrivals[ticket.number] = new_name
  @successors[ship] = new_name
  :renamed(number)
}

// Returns the ship's number in line.
fn Model.join_line(edit self, ship: Text, priority: Priority) -> Int {
  ticket = ShipTicket { is_ordinary: priority == :ordinary, number: @arrivals.size }
  ahead = @waiting.partition_point(other => other < ticket)
  @waiting.insert(ahead, ticket)
  @ship_tickets[ship] = ticket
  @arrivals.push(ship)
  ahead + 1
}

fn Model.leave_line(edit self, ship: Text) {
  ticket = @ship_tickets.swap_remove(ship) else return
  _ = @waiting.remove(@waiting.partition_point(other => other < ticket))
}

// If a ship is waiting and a pilot is free, the first of each go together. Returns that ship.
fn Model.serve(edit self) -> Text? {
  ship = @arrivals[(try @waiting.first()).number]
  free = @holders.filter(holder => holder.pilot.is_on_duty and holder.pilot.aboard is none)
  next = try free.min_by(holder => holder.ticket)
  for edit holder in @holders {
    if holder.ticket == next.ticket {
      holder.pilot.aboard = ship
      holder.ticket = @next_ticket
    }
  }

  @next_ticket += 1
  @served[ship] = next.pilot.name
  @leave_line(ship)
  ship
}

fn Model.finish(edit self, ship: Text) -> Outcome {
  edit holder =
    @holders.first_where(holder => holder.pilot.aboard == ship) else return :no_pilot_aboard
  holder.pilot.aboard = none
  name = copy holder.pilot.name
  :released(name, @serve())
}

fn Model.set_duty(edit self, name: Text, is_on_duty: Bool) -> Outcome {
  edit holder = @holders.first_where(holder => holder.pilot.name == name) else return :unknown_pilot
  holder.pilot.is_on_duty = is_on_duty
  :duty_set(@serve())
}

fn Model.change_voters(edit self, change: Change) -> Answer {
  var group = List<NodeId>()
  for node in @voters + change.join {
    if not group.has(node) and not change.leave.has(node) { group.push(node) }
  }

  if group.is_empty() { return :no_voters_left }
  @voters = group
  :voters(@voters)
}
