// A tree as bytes, in the form that FORMAT.md gives.

import cursor { Cursor }

import ./block { Block, pack, unpack }
import ./evidence { Evidence }
import ./grid { Slot, block_size, block_volume }
import ./region { Region, world }
import ./tree { Node, Tree }

// The first byte of a cube.
const uniform_kind: u8 = 0
const split_kind: u8 = 1
const block_kind: u8 = 2

const longest_run = 256

pub spec fn node_bytes(node: Node) -> [u8] {
  match node {
    :uniform(evidence) => [uniform_kind, byte_of(evidence)]
    :block(block) => [block_kind] + runs_from(block, 0)
    :split(children) => [split_kind] + children.flat_map(child => node_bytes(child))
  }
}

spec fn runs_from(block: Block, start: Int) -> [u8] {
  decreases block_volume - start

  if not 0 <= start < block_volume { return [] }

  end = run_end(block, start)
  [u8(end - start - 1), byte_of(block.at(start))] + runs_from(block, end)
}

pub fn put_tree(edit out: List<u8>, tree: Tree) {
  claim out == old out + node_bytes(tree.root)

  put_node(edit out, tree.root, world)
}

fn put_node(edit out: List<u8>, node: Node, region: Region) {
  proved require node.fits(region.size)

  claim out == old out + node_bytes(node)
  decreases region.levels()

  match node {
    :uniform(evidence) => out.extend([uniform_kind, byte_of(evidence)])
    :block(block) => {
      out.push(block_kind)
      put_runs(edit out, block)
    }
    :split(children) => {
      out.push(split_kind)
      for octant, child in children {
        invariant out
          == old out + [split_kind] + children[..octant].flat_map(done => node_bytes(done))

        put_node(edit out, child, region.child(octant))
      }
    }
  }
}

fn put_runs(edit out: List<u8>, block: Block) {
  claim out == old out + runs_from(block, 0)

  var start = 0
  while start < block_volume {
    decreases block_volume - start

    end = run_end(block, start)
    out.push(u8(end - start - 1))
    out.push(byte_of(block.at(start)))
    start = end
  }
}

// The slot just past the run that begins at `start`.
fn run_end(block: Block, start: Slot) -> Int {
  claim start < result <= min(start + longest_run, block_volume)
  claim every slot in start..result { block.at(slot) == block.at(start) }

  limit = min(start + longest_run, block_volume)
  for slot in start + 1..limit {
    if block.at(slot) != block.at(start) { return slot }
  }

  limit
}

fn byte_of(evidence: Evidence?) -> u8 { u8.wrap(pack(evidence)) }

// A cube of the wrong kind for its size, or a run that goes past its block.
pub data Malformed {}

// This also accepts forms that `put_tree` never writes, such as a cube that could be merged. Each
// node is made from bytes of its own, so the input's size limits the time and the memory.
pub fn read_tree(edit input: Cursor) -> Tree {
  claim every tree: Tree {
    if (old input.rest).starts_with(node_bytes(tree.root)) { succeeds and result == tree }
  }

  Tree.of(read_node(edit input, world))
}

// Whether `rest` begins with a node that a tree could have in this region.
spec fn comes_next(node: Node, region: Region, rest: [u8]) -> Bool {
  node.fits(region.size) and node.is_merged() and rest.starts_with(node_bytes(node))
}

fn read_node(edit input: Cursor, region: Region) -> Node {
  claim if succeeds { result.fits(region.size) and result.is_merged() }
  claim every written: Node {
    if comes_next(written, region, old input.rest) {
      succeeds and result == written and old input.rest == node_bytes(written) + input.rest
    }
  }

  decreases region.levels()

  kind = input.u8()
  var node = if kind == uniform_kind {
    Node.uniform(read_evidence(edit input))
  } else if kind == block_kind and region.size == block_size {
    Node.block(Box.of(read_runs(edit input)))
  } else if kind == split_kind and region.size > block_size {
    var children = [Node.uniform(none); 8]
    for octant in 0..8 {
      invariant every written: Node {
        if comes_next(written, region, old input.rest) {
          written is :split(halves)
            and children[..octant] == halves[..octant]
            and old input.rest
              == [split_kind] + halves[..octant].flat_map(done => node_bytes(done)) + input.rest
        }
      }

      children[octant] = read_node(edit input, region.child(octant))
    }

    Node.split(Box.of(children))
  } else {
    fail Malformed {}
  }

  node.merge()
  node
}

fn read_runs(edit input: Cursor) -> Block {
  claim every written: Block {
    if (old input.rest).starts_with(runs_from(written, 0)) {
      succeeds and result == written and old input.rest == runs_from(written, 0) + input.rest
    }
  }

  var block = Block.filled(none), start = 0
  while start < block_volume {
    invariant every written: Block {
      if (old input.rest).starts_with(runs_from(written, 0)) {
        left = runs_from(written, start)
        input.rest == left + (old input.rest)[runs_from(written, 0).size..]
          and every slot in 0..start { block.at(slot) == written.at(slot) }
      }
    }

    decreases block_volume - start

    end = start + input.u8() + 1
    if end > block_volume { fail Malformed {} }
    block.fill(start, end, read_evidence(edit input))
    start = end
  }

  block
}

fn read_evidence(edit input: Cursor) -> Evidence? { unpack(i8.wrap(input.u8())) }
