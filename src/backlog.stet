// The requests that a node holds until they're confirmed. None of them is saved, so a crash loses
// them all. Times are in ticks since the node started.
import ./book { Book, Request }
import ./contacts { timeout_ticks }

pub type Backlog {
  pub readonly requests: Map<Size, Request> = Map(),  // By id, oldest first.
  asked_here: Set<Size> = Set(),                      // Those that this node owes a reply.
  fresh: Map<Size, Size> = Map(),                     // Those that have just come, and when.
  forwarded_all_at: Size = 0,
}
  claim every id, request in @requests { request.id == id }

pub fn Backlog.new() -> Backlog { Backlog {} }

pub fn Backlog.tick(edit self, now: Size) {
  @fresh.retain((_, came_at) => now - came_at <= timeout_ticks)
}

// A request that's already held keeps its place.
pub fn Backlog.hold(edit self, request: Request, now: Size) {
  if @requests.has(request.id) { return }
  @requests[request.id] = request
  @fresh[request.id] = now
}

// Holds a request that was made at this node, and not passed on by another.
pub fn Backlog.hold_for_reply(edit self, request: Request, now: Size) {
  @asked_here.add(request.id)
  @hold(request, now)
}

// Returns true, just once, if this node owes that request a reply.
pub fn Backlog.take_owed_reply(edit self, id: Size) -> Bool { @asked_here.swap_remove(id) }

pub fn Backlog.drop_answered(edit self, book: Book) {
  @requests.retain((id, _) => not book.answers.has(id))
}

// The requests to pass on at this tick, which is usually all of them. But when a node is cut off
// from any majority, those in reach only keep spare copies. That can last for days, so it only
// repeats all N requests every N ticks, and the fresh ones in between.
pub fn Backlog.next_to_forward(edit self, now: Size, is_cut_off: Bool) -> List<Request> {
  if is_cut_off and now - @forwarded_all_at < @requests.size {
    return @fresh.filter_map((id, _) => @requests.get(id))
  }

  @forwarded_all_at = now
  @requests.values()
}
