// One station or cutter. It decides when to stand, propose, retry and catch up, and leaves what may
// be promised or confirmed to its replica. It has no clock, disk or network: whoever runs it passes
// it ticks, messages and requests, saves `replica.saved`, and then sends what it has to say.
import ./backlog { Backlog }
import ./ballots { Ballot, Entry, Promise, Proposal, Tally, Vote }
import ./book { Answer, Book, Request, has_id, is_withdrawn, replayed, voters_after }
import ./contacts { Contacts, Stance, Status, timeout_ticks }
import ./diary { Diary, Fact, facts_in, has_majority, names_wanted_voters, requests_in }
import ./history { History }
import ./pulse { Pulse }
import ./replica { Replica, Saved }
import ./voters { NodeId, is_majority }

// A node that's behind is sent this many entries at a time.
const page_size = 32

pub type Message =
  | status(Status)
  | requests(List<Request>)
  | prepare(Ballot)
  | promise(Promise)
  | propose(Proposal, previous: Tally?)  // It may overtake the news of the previous slot.
  | vote(Vote)
  | fetch(slot: Size)
  | confirmed(List<Tally>)

// The promises, proposals, votes and saved entries that a message reports.
pub spec fn Message.facts(self) -> [Fact] {
  match self {
    :promise(promise) => [Fact.promised(promise)]
    :propose(proposal, none) => [Fact.proposed(proposal)]
    :propose(proposal, some(previous)) => [Fact.proposed(proposal)] + facts_in(previous)
    :vote(vote) => [Fact.voted(vote)]
    :confirmed(page) => page.flat_map(tally => facts_in(tally))
    :status(status) => [Fact.saved(status.from, status.log_size)]
    :requests(_) | :prepare(_) | :fetch(_) => []
  }
}

// The requests that a message passes on.
pub spec fn Message.forwarded(self) -> [Request] {
  if self is :requests(requests) { requests } else { [] }
}

pub spec fn Message.is_in(self, diary: Diary) -> Bool {
  diary.has_requests(@forwarded()) and every fact in @facts() { diary.heard.has(fact) }
}

pub data Envelope { from: NodeId, to: NodeId, message: Message }

pub data Reply { id: Size, answer: Answer }

// What every node is set up with.
pub data Harbor { node_count: Size, founders: List<NodeId>, pilots: List<Text> }

pub type Node {
  pub readonly replica: Replica,
  pub readonly book: Book,
  pub readonly harbor: Harbor,
  pub readonly applied: Size = 0,  // How many of the log's entries are in the book.
  pub readonly contacts: Contacts = Contacts.new(),
  backlog: Backlog = Backlog.new(),
  pulse: Pulse = Pulse.new(),
  outbox: List<Envelope> = [],
  replies: List<Reply> = [],
}
  // A node makes nothing up. It only sends what it has said itself or has heard.
  claim every envelope in @outbox { envelope.message.is_in(@replica.saved.diary) }
  claim every _, request in @backlog.requests { @replica.saved.diary.requests.has(request) }
  claim every from, log_size in @contacts.log_sizes {
    @replica.saved.diary.heard.has(:saved(from, log_size))
  }
  claim every method except [hear] { @replica.saved.follows(old @replica.saved) }
  claim every method { @harbor == old @harbor }
  claim @replica.saved.founders == @harbor.founders
  // Its book is what the requests in its log add up to, as far as it has applied them.
  claim @applied <= @replica.saved.log.size
  claim is_book_for(@book, @harbor, requests_in(@replica.saved.log, @applied))
  claim every method { @book.follows(old @book) }
  // It holds no request that's already in its book, so it never proposes one twice.
  claim every id, _ in @backlog.requests { not @book.answers.has(id) }
  // It only replies with what's in its book.
  claim every reply in @replies { @book.answers.get(reply.id) == reply.answer }

// Its book has all that's in its log. That's so between any two steps.
pub spec fn Node.is_up_to_date(self) -> Bool { @applied == @replica.saved.log.size }

pub spec fn is_book_for(book: Book, harbor: Harbor, requests: [Request]) -> Bool {
  replayed(harbor.pilots, harbor.founders, requests) is some(expected) and identical(book, expected)
}

// The requests in its log, with the pilots and voters that they began from.
pub spec fn Node.history(self) -> History {
  log = @replica.saved.log
  History { harbor: @harbor, requests: requests_in(log, log.size) }
}

// These nodes are a majority of the voters that were the answer to the request at this place, or to
// a later one.
pub spec fn can_take_over(nodes: [NodeId], requests: [Request], at: Int, book: Book) -> Bool {
  any later, request in requests {
    later >= at
      and book.answers.get(request.id) is some(:voters(group))
      and has_majority(nodes, group)
  }
}

// If this is the reply to a change in its last entry, enough nodes have said that they saved that.
pub spec fn Node.may_give(self, reply: Reply) -> Bool {
  opaque

  last = @replica.saved.log.last() else return true
  requests = last.proposal.entry.requests
  every at, request in requests {
    if request.id == reply.id
        and request.order is :change_voters(_)
        and reply.answer is :voters(_) {
      can_take_over(@contacts.holders_of(last.proposal.slot) + [@id()], requests, at, @book)
    }
  }
}

pub fn Node.start(harbor: Harbor, take saved: Saved) -> Node {
  proved require saved.founders == harbor.founders
  claim result.replica.saved.follows(old saved)
  claim result.replica.saved.log == (old saved).log and result.is_up_to_date()

  var node = Node {
    replica: Replica.start(saved),
    book: Book.new(harbor.pilots, harbor.founders),
    harbor,
  }

  node.apply_confirmed()
  node
}

pub fn Node.id(self) -> NodeId { @replica.saved.id }

pub fn Node.take_outbox(edit self) -> List<Envelope> {
  claim every envelope in result { envelope.message.is_in(@replica.saved.diary) }

  replace(edit @outbox, [])
}

// The reply to a change of voters is kept back until the old voters are no longer needed.
pub fn Node.take_replies(edit self) -> List<Reply> {
  claim every reply in result { @book.answers.get(reply.id) == reply.answer }
  claim every reply in result { @may_give(reply) }

  if @replies.is_empty() { return [] }
  pending = @pending_handovers()
  ready = @replies.filter(reply => not pending.has(reply.id))
  @replies.retain(reply => pending.has(reply.id))
  ready
}

// The confirmed changes that no majority of their voters, or of later ones, is known to have saved.
// They can only be in the last entry, since those who voted for it had saved all that's before it.
fn Node.pending_handovers(self) -> Set<Size> {
  claim every id, answer in @book.answers { result.has(id) or @may_give(Reply { id, answer }) }

  var pending = Set<Size>()
  last = @replica.saved.log.last() else return pending
  for request in reverse last.proposal.entry.requests {
    if request.order is :change_voters(_)
        and @book.answers.get(request.id) is some(:voters(group)) {
      if is_majority(@contacts.holders_of(last.proposal.slot) + [@id()], group) { break }
      pending.add(request.id)
    }
  }

  pending
}

// Any node may be asked, whether or not it votes. It replies once the request is confirmed.
pub fn Node.submit(edit self, request: Request) {
  proved require @is_up_to_date(), @replica.saved.diary.requests.has(request)
  claim @is_up_to_date()

  if @book.answers.get(request.id) is some(answer) {
    @replies.push_unique(Reply { id: request.id, answer })
    return
  }

  @backlog.hold_for_reply(request, @contacts.now)
  @advance()
}

// Anything may have been lost, so ticks repeat all that's still unanswered.
pub fn Node.tick(edit self) {
  proved require @is_up_to_date()
  claim @is_up_to_date()

  @contacts.tick()
  @backlog.tick(@contacts.now)
  if @pulse.tick(@replica.saved.voters()) { @pulse.keep_watch(@next_entry().requests) }
  if @should_stand() { @replica.stand(@contacts.highest_ballot) }
  @advance()
  log_size = @replica.report_log_size()
  status = Status {
    from: @id(),
    stance: @stance(),
    log_size,
    promised: @replica.saved.promised,
    beat: @pulse.beat,
    is_stuck: @pulse.is_stuck(@backlog),
  }

  @broadcast(:status(status))
  if @contacts.source_for(@applied, @harbor.node_count) is some(source) {
    @send([source], :fetch(@applied))
  }

  if @replica.campaign is none { @forward_backlog() } else { @canvass() }
}

// Writes a message in the diary, before it's received. It does nothing at run time.
pub fn Node.hear(edit self, message: ProofOnly<Message>) {
  claim message.is_in(@replica.saved.diary)

  @replica.hear(
    proof_only(SpecSet.of(message.facts())),
    proof_only(SpecSet.of(message.forwarded())),
  )
}

pub fn Node.receive(edit self, from: NodeId, message: Message) {
  proved require message.is_in(@replica.saved.diary)
  claim @is_up_to_date()

  match message {
    :status(status) => {
      @contacts.note(status)
      @pulse.note(status.from, status.beat)
    }
    :requests(requests) => @hold(requests)
    :prepare(ballot) => if @replica.promise(ballot) is some(promise) {
      @send([from], :promise(promise))
    }
    :promise(promise) => @replica.count_promise(promise)
    :propose(proposal, previous) => {
      if previous is some(tally) { @replica.confirm(tally) }
      if @replica.vote(proposal) is some(vote) { @send([from], :vote(vote)) }
    }
    :vote(vote) => if @replica.count_vote(vote) { @broadcast(@page(@replica.saved.log.size - 1)) }
    :fetch(slot) => if slot < @replica.saved.log.size { @send([from], @page(slot)) }
    :confirmed(page) => @catch_up(from, page)
  }

  @apply_confirmed()
  @advance()
}

fn Node.send(edit self, recipients: [NodeId], message: Message) {
  proved require message.is_in(@replica.saved.diary)

  for to in recipients { @outbox.push(Envelope { from: @id(), to, message }) }
}

fn Node.broadcast(edit self, message: Message) {
  proved require message.is_in(@replica.saved.diary)

  @send(List.filled_by(@harbor.node_count, node => node), message)
}

fn Node.stance(self) -> Stance {
  if @replica.campaign is not none { return :leading }
  if @contacts.ticks_without_leader() < timeout_ticks { :following } else { :adrift }
}

fn Node.should_stand(self) -> Bool {
  // Any voter at all stands in the end, so a majority never has to wait for a particular one.
  claim if @replica.saved.voters().has(@id())
      and @replica.campaign is none
      and @contacts.ticks_without_leader() >= timeout_ticks + 2 * @replica.saved.voters().size
      and is_majority(@contacts.with_stance(:adrift), @replica.saved.voters()) {
    result
  }

  voters = @replica.saved.voters()
  rank = voters.find(@id()) else return false
  @replica.campaign is none and (@has_lost_leader(rank, voters) or @has_turn(rank, voters))
}

// A majority has to have lost its leader too, so that a voter who was cut off doesn't unseat a
// working one. Each waits a little longer than the one before it, so that they seldom clash.
fn Node.has_lost_leader(self, rank: Size, voters: [NodeId]) -> Bool {
  @contacts.ticks_without_leader() >= timeout_ticks + 2 * rank
    and is_majority(@contacts.with_stance(:adrift), voters)
}

// An unsteady voter can win every election, or go on being heard as leader, and never confirm a
// thing. So while a majority is stuck, each voter stands in its turn, leader or no leader, and
// again if it's outbid. A steady one then keeps the lead, since any majority includes one who
// follows it.
fn Node.has_turn(self, rank: Size, voters: [NodeId]) -> Bool {
  @pulse.is_turn_of(rank, voters.size) and is_majority(@contacts.stuck(), voters)
}

fn Node.can_lead(self, ballot: Ballot) -> Bool {
  voters = @replica.saved.voters()
  voters.has(@id()) and ballot >= @contacts.highest_ballot and is_majority(@contacts.all(), voters)
}

// If this node is leading, it stands down or makes its next proposal, when either is due.
fn Node.advance(edit self) {
  proved require @is_up_to_date()

  campaign = @replica.campaign else return
  if not @can_lead(campaign.ballot) {
    @replica.stand_down()
    return
  }

  if not @replica.can_propose() { return }
  entry = @next_entry()
  if entry.requests.is_empty() and campaign.unfinished(@applied) is none { return }
  if @replica.propose(entry) is not none { @canvass() }
}

// The whole backlog, apart from changes of voters that the new group isn't ready for. A change
// that has been withdrawn, even earlier in this entry, will be refused and so needn't wait.
fn Node.next_entry(self) -> Entry {
  claim @replica.saved.diary.has_requests(result.requests)
  claim names_wanted_voters(result, @applied, @harbor.founders, @replica.saved.log)

  spec confirmed = requests_in(@replica.saved.log, @applied)
  var entry = Entry { requests: [], next_voters: @book.voters }
  var withdrawn_here = Set<Size>()
  for _, request in @backlog.requests {
    invariant entry.next_voters == voters_after(@harbor.founders, confirmed + entry.requests)
    invariant every taken in entry.requests { not _rest.has(taken.id) }
    invariant every id: Size {
      if _rest.has(id) {
        is_withdrawn(confirmed + entry.requests, id)
          == (@book.withdrawn.has(id) or withdrawn_here.has(id))
      }
    }

    prove not has_id(confirmed + entry.requests, request.id)
    prove (confirmed + (entry.requests + [request]))[..confirmed.size + entry.requests.size]
      == confirmed + entry.requests

    if request.order is :withdraw(id) { withdrawn_here.add(id) }
    if request.order is :change_voters(change)
        and not @book.withdrawn.has(request.id)
        and not withdrawn_here.has(request.id)
        and change.applied_to(entry.next_voters) is some(group) {
      if not @is_ready(group, entry.next_voters) { continue }
      entry.next_voters = group
    }

    entry.requests.push(request)
  }

  entry
}

// Each newcomer, and a majority of the new group, has to be in contact and at most a page behind.
// Otherwise the roster would stall as soon as they took over.
fn Node.is_ready(self, group: [NodeId], voters: [NodeId]) -> Bool {
  ready = @contacts.with_log_of(@applied - page_size)
  is_majority(ready, group) and group.all(node => voters.has(node) or ready.has(node))
}

// Asks the voters for the votes or promises that the campaign still lacks.
fn Node.canvass(edit self) {
  campaign = @replica.campaign else return
  voters = @replica.saved.voters()
  if campaign.tally is some(tally) {
    message = Message.propose(tally.proposal, @replica.saved.log.last())
    @send(voters.filter(voter => not tally.ayes.has(voter)), message)
  } else if not @replica.can_propose() {
    backers = campaign.backers()
    @send(voters.filter(voter => not backers.has(voter)), :prepare(campaign.ballot))
  }
}

// With no leader in reach, it tells everyone who is, since one of them may be able to pass it on.
// So does a node that's stuck. If the others can't get it confirmed either, they'll be stuck too.
fn Node.forward_backlog(edit self) {
  if @backlog.requests.is_empty() { return }
  leaders = @contacts.with_stance(:leading)
  is_cut_off = leaders.is_empty() and @pulse.has_stopped()
  requests = @backlog.next_to_forward(@contacts.now, is_cut_off)
  if requests.is_empty() { return }
  recipients = if leaders.is_empty() or @pulse.is_stuck(@backlog) {
    @contacts.all()
  } else {
    leaders
  }

  @send(recipients.filter(node => node != @id()), :requests(requests))
}

fn Node.hold(edit self, requests: [Request]) {
  proved require @replica.saved.diary.has_requests(requests)

  for request in requests {
    if not @book.answers.has(request.id) { @backlog.hold(request, @contacts.now) }
  }
}

fn Node.page(self, slot: Int) -> Message {
  claim result.is_in(@replica.saved.diary)

  :confirmed(@replica.saved.log[slot..].first_items(page_size))
}

// A full page suggests that there's more, so it asks for that without waiting for a tick.
fn Node.catch_up(edit self, source: NodeId, page: [Tally]) {
  proved require every tally in page { @replica.saved.diary.vouches_for(tally) }

  for tally in page { @replica.confirm(tally) }
  size = @replica.saved.log.size
  if page.size == page_size and size > @applied { @send([source], :fetch(size)) }
}

// Brings the book up to date with the log, and replies to those who asked here.
fn Node.apply_confirmed(edit self) {
  claim @is_up_to_date()

  if @applied == @replica.saved.log.size { return }
  for slot in @applied..@replica.saved.log.size {
    invariant is_book_for(@book, @harbor, requests_in(@replica.saved.log, slot))

    requests = @replica.saved.log[slot].proposal.entry.requests
    for done, request in requests {
      invariant is_book_for(
        @book,
        @harbor,
        requests_in(@replica.saved.log, slot) + requests[..done],
      )

      answer = @book.apply(request)
      if @backlog.take_owed_reply(request.id) { @replies.push(Reply { id: request.id, answer }) }
    }
  }

  @applied = @replica.saved.log.size
  @backlog.drop_answered(@book)
}
