// What a saved map has inside its envelope: the six settings, and then the tree.

part of octree

// The bytes that a map saves to.
spec fn OccupancyMap.saved(self) -> [u8] { envelope.sealed(@contents()) }

spec fn OccupancyMap.contents(self) -> [u8] {
  settings_bytes(@settings()) + tree_bytes.node_bytes(@tree.root)
}

spec fn settings_bytes(settings: Settings) -> [u8] {
  number_bytes(settings.cell_size)
    + number_bytes(settings.range)
    + number_bytes(settings.hit_weight)
    + number_bytes(settings.pass_weight)
    + number_bytes(settings.min_evidence)
    + number_bytes(settings.max_evidence)
}

spec fn number_bytes(number: i32) -> [u8] { u32.wrap(number).le_bytes() }

fn contents_of(settings: Settings, tree: Tree) -> List<u8> {
  claim result == settings_bytes(settings) + tree_bytes.node_bytes(tree.root)

  var out = List<u8>()
  put_settings(edit out, settings)
  tree_bytes.put_tree(edit out, tree)
  out
}

fn put_settings(edit out: List<u8>, settings: Settings) {
  claim out == old out + settings_bytes(settings)

  out.put_le32(u32.wrap(settings.cell_size))
  out.put_le32(u32.wrap(settings.range))
  out.put_le32(u32.wrap(settings.hit_weight))
  out.put_le32(u32.wrap(settings.pass_weight))
  out.put_le32(u32.wrap(settings.min_evidence))
  out.put_le32(u32.wrap(settings.max_evidence))
}

fn read_map(contents: [u8]) -> OccupancyMap {
  claim every map: OccupancyMap {
    if contents.starts_with(map.contents()) { succeeds and result == map }
  }

  var input = cursor.new(contents)
  blank = OccupancyMap(read_settings(edit input))
  tree = tree_bytes.read_tree(edit input)
  if not tree.is_within(all_positions(blank.cell_size), blank.weights) { fail LoadError.damaged }
  OccupancyMap { ..blank, tree }
}

fn read_settings(edit input: Cursor) -> Settings {
  claim every written: Settings {
    if (old input.rest).starts_with(settings_bytes(written)) {
      succeeds and result == written and old input.rest == settings_bytes(written) + input.rest
    }
  }

  Settings {
    cell_size: i32.wrap(input.le32()),
    range: i32.wrap(input.le32()),
    hit_weight: i32.wrap(input.le32()),
    pass_weight: i32.wrap(input.le32()),
    min_evidence: i32.wrap(input.le32()),
    max_evidence: i32.wrap(input.le32()),
  }
}
