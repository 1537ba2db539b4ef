// What a scan does to one cell, and what the cell's evidence then means.

// Positive for an obstacle and negative for empty space. A cell that no ray has touched has none.
// It fits in a byte with one value to spare, which a Block uses for none.
pub type Evidence = i8 where -127 <= it

// What's known of some space. Only `free` means that it's clear. `unknown` comes first so that it's
// what a zeroed State means in C.
pub type State = unknown | free | occupied

// What all the rays of one scan, taken together, did to a cell.
pub type Mark = untouched | passed | hit

// A hit adds `hit`, a passing ray takes away `pass`, and the total stays in `lowest..=highest`.
pub data Weights { hit: Evidence, pass: Evidence, lowest: Evidence, highest: Evidence }
  where hit > 0, pass > 0, lowest < 0, highest > 0

// A tie counts as occupied, since that's the safer mistake.
pub fn state_of(evidence: Evidence?) -> State {
  claim (result == :unknown) == (evidence is none)
  claim (result == :free) == (evidence is some(total) and total < 0)

  total = evidence else return :unknown
  if total < 0 { :free } else { :occupied }
}

// The state of two spaces together.
pub fn worse(a: State, b: State) -> State {
  if a == :occupied or b == :free { a } else { b }
}

// From the best state to the worst.
pub spec fn severity(state: State) -> Int {
  match state {
    :free => 0
    :unknown => 1
    :occupied => 2
  }
}

pub fn Weights.allows(self, evidence: Evidence?) -> Bool {
  if evidence is some(total) { @lowest <= total <= @highest } else { true }
}

// Returns a cell's evidence after one scan.
pub inline fn Weights.updated(self, before: Evidence?, mark: Mark) -> Evidence? {
  spec start = Int(before else 0)

  claim match mark {
    :untouched => result == before
    :passed => result is some(total) and total == max(start - @pass, @lowest)
    :hit => result is some(total) and total == min(start + @hit, @highest)
  }

  claim if @allows(before) { @allows(result) }

  // Only a passing ray can clear a cell, and only a hit can block one.
  claim if state_of(result) == :free { state_of(before) == :free or mark == :passed }
  claim if state_of(result) == :occupied { state_of(before) == :occupied or mark == :hit }

  // With a hit as heavy as all the evidence for empty space, a new obstacle shows at once.
  claim if mark == :hit and @allows(before) and @hit + @lowest >= 0 {
    state_of(result) == :occupied
  }

  total = i16(before else 0)
  match mark {
    :untouched => before
    :passed => Evidence(max(total - @pass, @lowest))
    :hit => Evidence(min(total + @hit, @highest))
  }
}

// Whether `joined` is the higher of what the two maps know of a cell, or the bound that's nearest.
pub spec fn Weights.is_join_of(self, joined: Evidence?, a: Evidence?, b: Evidence?) -> Bool {
  higher = if a is some(first) and b is some(second) { max(first, second) } else { a else b }
  total = higher else return joined is none
  joined == if total < @lowest { @lowest } else if total > @highest { @highest } else { total }
}

// Returns a cell's evidence after a join. The other map's bounds may be wider than these.
pub inline fn Weights.joined(self, ours: Evidence?, theirs: Evidence?) -> Evidence? {
  claim if @allows(ours) { @is_join_of(result, ours, theirs) }

  total = theirs else return ours
  bounded = total.clamp(@lowest, @highest)
  if ours is some(own) and own > bounded { own } else { bounded }
}

// Returns a cell's evidence after an operator clears it. An obstacle becomes only just free, so
// that any hit blocks it again. An unknown cell stays unknown, since no ray has touched it.
pub inline fn cleared(before: Evidence?) -> Evidence? {
  if state_of(before) == :occupied { -1 } else { before }
}
