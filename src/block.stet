// The evidence in a block whose cells differ, at a byte for each cell.

import ./evidence { Evidence, Mark, Weights }
import ./grid { Slot, block_volume }
import ./scan { Marks }

pub type Block { bytes: [i8; block_volume] }

const no_evidence: i8 = -128

pub fn pack(evidence: Evidence?) -> i8 { evidence else no_evidence }

pub fn unpack(byte: i8) -> Evidence? {
  if byte == no_evidence { none } else { byte }
}

pub fn Block.filled(evidence: Evidence?) -> Block {
  claim every slot: Slot { result.at(slot) == evidence }

  Block { bytes: [pack(evidence); block_volume] }
}

pub fn Block.at(self, slot: Slot) -> Evidence? { unpack(@bytes[slot]) }

pub fn Block.set(edit self, slot: Slot, evidence: Evidence?) {
  claim every other: Slot {
    @at(other) == if other == slot { evidence } else { (old self).at(other) }
  }

  @bytes[slot] = pack(evidence)
}

// Gives this evidence to the slots in `start..end`.
pub fn Block.fill(edit self, start: Int, end: Int, evidence: Evidence?) {
  proved require 0 <= start <= end <= block_volume

  claim every slot: Slot {
    @at(slot) == if start <= slot < end { evidence } else { (old self).at(slot) }
  }

  @bytes[start..end].fill(pack(evidence))
}

pub simd fn Block.add(edit self, marks: Marks, weights: Weights) {
  claim every slot: Slot {
    @at(slot) == weights.updated((old self).at(slot), marks[slot])
  }

  for slot in 0..block_volume {
    @bytes[slot] = updated_byte(@bytes[slot], marks[slot], weights)
  }
}

// Weights.updated, in a form that the compiler can run on many cells at once.
inline fn updated_byte(byte: i8, mark: Mark, weights: Weights) -> i8 {
  claim unpack(result) == weights.updated(unpack(byte), mark)

  total: i16 = if byte == no_evidence { 0 } else { byte }
  lowered = i8(max(total - weights.pass, weights.lowest))
  raised = i8(min(total + weights.hit, weights.highest))
  if mark == :hit { raised } else if mark == :passed { lowered } else { byte }
}

pub simd fn Block.is_uniform(self) -> Bool {
  claim result == every slot: Slot { @at(slot) == @at(0) }

  first = @bytes[0]
  @bytes.all(byte => byte == first)
}

pub simd fn Block.has_unknown(self) -> Bool { @bytes.any(byte => byte == no_evidence) }

pub proof fn slots_decide_the_block(a: Block, b: Block) {
  require every slot: Slot { a.at(slot) == b.at(slot) }

  claim a == b
}
