// A tree as bytes, in the form that FORMAT.md gives.

import ./block { Block, pack }
import ./evidence { Evidence }
import ./grid { Slot, block_volume }
import ./region { Region, world }
import ./tree { Node, Tree }

// The first byte of a cube.
const uniform_kind: u8 = 0
const split_kind: u8 = 1
const block_kind: u8 = 2

const longest_run = 256

pub fn put_tree(edit out: List<u8>, tree: Tree) { put_node(edit out, tree.root, world) }

fn put_node(edit out: List<u8>, node: Node, region: Region) {
  proved require node.fits(region.size)

  decreases region.levels()

  match node {
    :uniform(evidence) => out.extend([uniform_kind, byte_of(evidence)])
    :block(block) => {
      out.push(block_kind)
      put_runs(edit out, block)
    }
    :split(children) => {
      out.push(split_kind)
      for octant, child in children { put_node(edit out, child, region.child(octant)) }
    }
  }
}

fn put_runs(edit out: List<u8>, block: Block) {
  var start = 0
  while start < block_volume {
    decreases block_volume - start

    end = run_end(block, start)
    out.push(u8(end - start - 1))
    out.push(byte_of(block.at(start)))
    start = end
  }
}

// The slot just past the run that begins at `start`.
fn run_end(block: Block, start: Slot) -> Int {
  claim start < result <= min(start + longest_run, block_volume)

  limit = min(start + longest_run, block_volume)
  for slot in start + 1..limit {
    if block.at(slot) != block.at(start) { return slot }
  }

  limit
}

fn byte_of(evidence: Evidence?) -> u8 { u8.wrap(pack(evidence)) }
