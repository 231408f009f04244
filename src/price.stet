// What an item costs, and what happens when people disagree about that.
import json { Json }
import server/store
import ./scoring { Points }

pub data Proposal is Json { by: Text, points: Points }

// `points` is the value in force, and `proposals` are the values that people stand behind.
pub type Price { pub readonly points: Points, pub readonly proposals: List<Proposal> }
pub Price is store.Row, Equal

pub spec fn Price.is_only(self, by: Str, points: Points) -> Bool {
  @points == points and @proposals == [Proposal { by, points }]
}

// A value that one person has named, with nothing to compete with it.
pub fn Price.new(by: Str, points: Points) -> Price {
  claim result.is_only(by, points)

  Price { points, proposals: [Proposal { by, points }] }
}

// A merged item's price. Its value in force needn't be one that anyone still proposes.
pub fn Price.with_proposals(points: Points, take proposals: List<Proposal>) -> Price {
  Price { points, proposals }
}

pub fn Price.drop_proposals(edit self) { @proposals.clear() }

pub fn Price.is_disputed(self) -> Bool { @proposals.any(proposal => proposal.points != @points) }

pub fn Price.has_proposal_by_other_than(self, person: Str) -> Bool {
  @proposals.any(proposal => proposal.by != person)
}

// Whether one of this person's proposals is the value in force.
pub spec fn Price.has_value_of(self, person: Str) -> Bool {
  any proposal in @proposals { proposal.by == person and proposal.points == @points }
}

// The value in force, if it's one that this person stands behind.
pub fn Price.value_of(self, person: Str) -> Points? {
  claim result == if @has_value_of(person) { some(@points) } else { none }

  if @proposals.has(Proposal { by: person, points: @points }) { @points } else { none }
}

// Whether everyone but `by` proposes these points, and no others.
pub fn Price.others_agree(self, by: Str, points: Points) -> Bool {
  @proposals.all(proposal => proposal.by == by or proposal.points == points)
}

pub spec fn Price.is_against(self, by: Str, points: Points) -> Bool {
  any other in @proposals { other.by != by and other.points != points }
}

// Whether this is what `was` becomes when `by` proposes these points.
pub spec fn Price.follows_proposal(self, was: Price, by: Str, points: Points) -> Bool {
  in_force = if was.is_against(by, points) { was.points } else { points }
  @points == in_force and every proposal: Proposal {
    @proposals.has(proposal)
      == if proposal.by == by { proposal.points == points } else { was.proposals.has(proposal) }
  }
}

// Replaces what `by` proposed before. The value takes effect only if nobody else wants another.
pub fn Price.propose(edit self, by: Str, points: Points) {
  claim @follows_proposal(old self, by, points)
  claim @is_disputed() == (old self).is_against(by, points)

  @proposals.retain(proposal => proposal.by != by)
  if @proposals.all(proposal => proposal.points == points) { @points = points }
  @proposals.push(Proposal { by, points })
}
