// The proof that nodes never confirm rival entries. None of this is built into the program.
//
// It goes a slot at a time. Nodes that agree on the log so far agree on the next slot's voters, and
// any two majorities of those share a node. That node tells each later leader what it voted for.
import ./ballots { Promise, Proposal, Tally, Vote }
import ./diary { Fact, author, has_majority, names_wanted_voters, voters_for }
import ./replica { Saved }
import ./voters { NodeId }

// The node that this fact is about really said it.
pub spec fn was_said(fact: Fact, nodes: [Saved]) -> Bool {
  author(fact) < nodes.size and nodes[author(fact)].diary.said.has(fact)
}

// The nodes have their own ids and the same founders, and nobody has heard a forgery.
pub spec fn is_honest(nodes: [Saved]) -> Bool {
  every id, node in nodes {
    node.id == id and node.founders == nodes[0].founders and every fact: Fact {
      if node.diary.heard.has(fact) { was_said(fact, nodes) }
    }
  }
}

// One node may take a step, as long as all that it hears was said by someone.
pub proof fn step_stays_honest(before: [Saved], after: [Saved], id: Int) {
  require is_honest(before), 0 <= id < before.size, after.size == before.size
  require every other in 0..before.size { other == id or identical(after[other], before[other]) }
  require after[id].id == id, after[id].founders == before[id].founders
  require after[id].diary.said.has_all(before[id].diary.said)
  require every fact: Fact {
    if after[id].diary.heard.has(fact) { was_said(fact, before) or after[id].diary.said.has(fact) }
  }

  claim every fact: Fact {
    if was_said(fact, before) { was_said(fact, after) }
  }

  claim is_honest(after)
}

pub spec fn agree_on(slot: Int, nodes: [Saved]) -> Bool {
  every a in nodes {
    every b in nodes {
      if 0 <= slot < min(a.log.size, b.log.size) {
        a.log[slot].proposal.entry == b.log[slot].proposal.entry
      }
    }
  }
}

pub proof fn honest_nodes_agree(nodes: [Saved], slot: Int) {
  require is_honest(nodes)
  decreases max(slot + 1, 0)
  claim agree_on(slot, nodes)

  if slot >= 0 {
    honest_nodes_agree(nodes, slot - 1)
    prove every a in 0..nodes.size {
      every b in 0..nodes.size {
        if slot < min(nodes[a].log.size, nodes[b].log.size) {
          nodes[a].log[slot].proposal.entry == nodes[b].log[slot].proposal.entry
        }
      }
    } by {
      if slot < min(nodes[a].log.size, nodes[b].log.size) {
        if nodes[a].log[slot].proposal.ballot <= nodes[b].log[slot].proposal.ballot {
          later_proposals_repeat(nodes, a, slot, nodes[b].log[slot].proposal)
        } else {
          later_proposals_repeat(nodes, b, slot, nodes[a].log[slot].proposal)
        }
      }
    }
  }
}

// Once a node has confirmed a slot, each proposal for it in that ballot or a higher one is the
// same.
proof fn later_proposals_repeat(nodes: [Saved], id: Int, slot: Int, later: Proposal) {
  require is_honest(nodes), agree_on(slot - 1, nodes)
  require 0 <= id < nodes.size, 0 <= slot < nodes[id].log.size
  require was_said(:proposed(later), nodes), later.slot == slot
  require nodes[id].log[slot].proposal.ballot <= later.ballot
  decreases (later.ballot.round, later.ballot.owner)
  claim later.entry == nodes[id].log[slot].proposal.entry

  tally = nodes[id].log[slot]
  leader = nodes[later.ballot.owner]
  prove was_said(:proposed(tally.proposal), nodes)
  if tally.proposal.ballot < later.ballot {
    voters = voters_for(slot, nodes[id].founders, nodes[id].log)

    // They agree on the slot before, so a change of voters can't give them different groups.
    prove voters == voters_for(slot, leader.founders, leader.log)
    prove leader.diary.justifies(later, voters)
    if leader.diary.grounds.get(later) is some(grounds) {
      // Some node both voted for the confirmed entry and promised the later ballot.
      majorities_meet(tally.ayes, grounds.promises, voters)
      if grounds.promises.first_where(promise => tally.ayes.has(promise.from)) is some(promise) {
        vote = Vote { from: promise.from, slot: later.slot, ballot: tally.proposal.ballot }
        prove was_said(:voted(vote), nodes) and was_said(:promised(promise), nodes)
        prove diary.is_kept(promise, vote)

        // So the leader took over a proposal from a ballot in between, which is the same in turn.
        if grounds.unfinished is some(unfinished) {
          if grounds.promises.first_where(other => other.last_vote == unfinished) is some(report) {
            prove was_said(:promised(report), nodes)
            prove was_said(:proposed(unfinished), nodes)
            later_proposals_repeat(nodes, id, slot, unfinished)
          }
        }
      }
    }
  }
}

proof fn majorities_meet(ayes: [NodeId], promises: [Promise], voters: [NodeId]) {
  require has_majority(ayes, voters), has_majority(promises.map(promise => promise.from), voters)
  claim any promise in promises { ayes.has(promise.from) }
}

// Follows a proposal back through the leaders who took it over, to the one who wrote its entry.
pub spec fn original(proposal: Proposal, nodes: [Saved]) -> Proposal {
  decreases (proposal.ballot.round, proposal.ballot.owner)

  leader = nodes.get(proposal.ballot.owner) else return proposal
  grounds = leader.diary.grounds.get(proposal) else return proposal
  unfinished = grounds.unfinished else return proposal
  if unfinished.ballot < proposal.ballot { original(unfinished, nodes) } else { proposal }
}

// So what's true of every entry that a node writes is true of every entry that's proposed.
pub proof fn someone_wrote(proposal: Proposal, nodes: [Saved]) {
  require is_honest(nodes), was_said(:proposed(proposal), nodes)
  decreases (proposal.ballot.round, proposal.ballot.owner)

  spec first = original(proposal, nodes)
  claim first.entry == proposal.entry and first.slot == proposal.slot
  claim first.ballot.owner < nodes.size and nodes[first.ballot.owner].diary.wrote(first)

  leader = nodes[proposal.ballot.owner]
  prove leader.diary.justifies(proposal, voters_for(proposal.slot, leader.founders, leader.log))
  if leader.diary.grounds.get(proposal) is some(grounds)
      and grounds.unfinished is some(unfinished) {
    if grounds.promises.first_where(other => other.last_vote == unfinished) is some(report) {
      // The backer who reported this vote had heard its proposal, so that was really made.
      prove was_said(:promised(report), nodes)
      someone_wrote(unfinished, nodes)
    }
  }
}

// The entry's writer worked out its voters from its own log, which agrees with this node's.
pub proof fn entries_name_wanted_voters(nodes: [Saved], id: Int, slot: Int) {
  require is_honest(nodes), 0 <= id < nodes.size, 0 <= slot < nodes[id].log.size
  claim names_wanted_voters(
    nodes[id].log[slot].proposal.entry,
    slot,
    nodes[id].founders,
    nodes[id].log,
  )

  proposal = nodes[id].log[slot].proposal
  someone_wrote(proposal, nodes)
  writer = nodes[original(proposal, nodes).ballot.owner]
  prove every earlier in 0..slot {
    writer.log[earlier].proposal.entry == nodes[id].log[earlier].proposal.entry
  } by {
    honest_nodes_agree(nodes, earlier)
  }
}
