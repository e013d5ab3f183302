// Decides which definitions to write in place of the references to them.
import graph { Graph }
import ./gather { Link }
import ./pointer

// Sizes are in bytes of JSON with no whitespace.
pub data Budget {
  // The largest definition to inline, counting what's inlined in it. 0 turns inlining off.
  max_size: Size = 256,
  // How much larger the bundle may be than it would be with no inlining.
  max_growth: Size = 4096,
  // How many levels of nesting inlining may lead to. The default is the most that `json.parse`
  // reads.
  max_depth: Depth = 100,
}

// The json module reads and edits nothing deeper than this.
pub type Depth = Int where 0 <= it <= 10_000

pub data Extent { size: Int, depth: Int }

// What a definition looks like in a bundle with no inlining. The root is the first.
pub data Outline {
  links: List<Link>,
  extent: Extent,
  // The size of a bare reference to it, and of the name and punctuation that list it.
  reference_size: Size,
  label_size: Size,
  // The levels of nesting around it.
  level: Size,
}

pub type Plan {
  // Whether each definition takes the place of the bare references to it.
  pub readonly is_inlined: List<Bool>,
  // Whether any reference to it remains.
  pub readonly is_referred_to: List<Bool>,
}

// Goes from the definitions that refer to nothing up to the root, and inlines each one that fits in
// what's left of the budget. That way a definition's final size is known when its turn comes.
pub fn plan(outlines: [Outline], budget: Budget) -> Plan {
  components = Graph
    .of(outlines, (edges, outline) => {
      for link in outline.links { edges.add(link.target) }
    })
    .strongly_connected_components()

  uses = uses_of(outlines)
  var extents = outlines.map(outline => outline.extent)
  var is_inlined = List.filled(outlines.size, false), growth: i128 = 0
  for number in components.order {
    outline = outlines[number]
    var extent = outline.extent
    for link in outline.links {
      if not (link.is_bare and is_inlined[link.target]) { continue }
      extent.size += extents[link.target].size - outlines[link.target].reference_size
      extent.depth = max(extent.depth, pointer.depth(link.at) + extents[link.target].depth)
    }

    extents[number] = extent
    if is_recursive(outline, number, components.labels) { continue }

    cost = cost_of_inlining(outline, extent, uses[number])
    if uses[number].bare > 0
        and extent.size <= budget.max_size
        and uses[number].deepest + extent.depth <= budget.max_depth
        and growth + cost <= budget.max_growth {
      is_inlined[number] = true
      growth += cost
    }
  }

  is_referred_to =
    List.filled_by(uses.size, i => uses[i].has_others or (uses[i].bare > 0 and not is_inlined[i]))
  Plan { is_inlined, is_referred_to }
}

// A link leads to a lower rank unless its target leads back, since the ranks number the graph's
// strongly connected components.
fn is_recursive(outline: Outline, number: Size, ranks: [u32]) -> Bool {
  outline.links.any(link => ranks[link.target] >= ranks[number])
}

// How many bare references a definition has, and how deep the deepest is. The others, which have
// keywords beside them, are never replaced, since merging two schemas can change what they accept.
data Uses { bare: Size = 0, deepest: Int = 0, has_others: Bool = false }

fn uses_of(outlines: [Outline]) -> List<Uses> {
  var uses = List.filled(outlines.size, Uses {})
  for outline in outlines {
    for link in outline.links {
      edit target = uses[link.target]
      if link.is_bare {
        target.bare += 1
        target.deepest = max(target.deepest, outline.level + pointer.depth(link.at))
      } else {
        target.has_others = true
      }
    }
  }

  uses
}

// Returns how many bytes the bundle would grow by, which is negative if it would shrink.
fn cost_of_inlining(outline: Outline, extent: Extent, uses: Uses) -> i128 {
  saved = if uses.has_others { 0 } else { outline.label_size + extent.size }
  i128(uses.bare) * (extent.size - outline.reference_size) - saved
}
