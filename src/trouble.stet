// Explains why a block has no sewing order.
import bitset { BitSet }
import ./block { Block, PatchId }

pub fn explain(block: Block, tangles: [BitSet]) -> Text {
  var message = "this block can't be sewn with straight seams alone"
  for tangle in tangles {
    message.add("\nNo straight line divides these patches: {names_of(block, tangle.list())}")
  }

  message
}

fn names_of(block: Block, ids: [PatchId]) -> Text {
  ids.map(id => "\"{block.patches[id].name}\"").join(", ")
}
