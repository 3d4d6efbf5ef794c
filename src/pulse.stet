// A clock that the nodes keep together, by telling each other which beat they're on. A beat lasts
// until a majority of the voters has reached it. So it's never shorter than a message takes,
// however slow the links are, and a minority can neither hurry the clock nor hold it up.
//
// It tells a node when a request has been held for too long, and whose turn it then is to lead.
import ./backlog { Backlog }
import ./book { Request }
import ./contacts { timeout_ticks }
import ./voters { NodeId, is_majority }

// On fast links, this leaves time to repeat a message that's lost.
const least_ticks_per_beat = 4

// That's enough to be elected and to confirm an entry, even after being outbid once.
const beats_per_turn = 8

// A node is stuck once a request has waited this long. That leaves time to replace a leader that
// has simply gone.
const patience_beats = 8

// A request that could be confirmed, and how many beats a node has watched it wait.
data Watch { id: Size, beats: Size = 0 }

pub type Pulse {
  pub readonly beat: Size = 0,
  age: Size = 0,                 // In ticks since this node reached that beat.
  reached: Set<NodeId> = Set(),  // Those who have said that they're on it.
  watch: Watch? = none,
}

pub fn Pulse.new() -> Pulse { Pulse {} }

pub fn Pulse.note(edit self, from: NodeId, beat: Size) {
  if beat > @beat { @move_to(beat) }
  if beat == @beat { @reached.add(from) }
}

// Returns true if this is the first tick of a beat.
pub fn Pulse.tick(edit self, voters: [NodeId]) -> Bool {
  if @age >= least_ticks_per_beat and is_majority(@reached.keys(), voters) { @move_to(@beat + 1) }
  @age += 1
  @age == 1
}

// That means that no majority is in reach.
pub fn Pulse.has_stopped(self) -> Bool { @age > timeout_ticks }

// Called once a beat, with the requests that could be confirmed now. That leaves out a change of
// voters that has to wait, which is no sign of trouble. It watches one request at a time.
pub fn Pulse.keep_watch(edit self, due: [Request]) {
  if edit @watch is some(watch) and due.any(request => request.id == watch.id) {
    watch.beats += 1
  } else {
    @watch = due.first().map(request => Watch { id: request.id })
  }
}

pub fn Pulse.is_stuck(self, backlog: Backlog) -> Bool {
  @watch is some(watch) and watch.beats >= patience_beats and backlog.requests.has(watch.id)
}

// The voters take turns, in the order that they're listed.
pub fn Pulse.is_turn_of(self, rank: Size, voter_count: Size) -> Bool {
  @beat / beats_per_turn % voter_count == rank
}

fn Pulse.move_to(edit self, beat: Size) {
  @beat = beat
  @age = 0
  @reached.clear()
}
