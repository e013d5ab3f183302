// Decides which definitions to write in place of the references to them.
import graph { Components, Graph }
import ./body { Extent, Link }
import ./pointer

// Sizes are in bytes of JSON with no whitespace.
pub data Budget {
  // The largest definition to inline, counting what's inlined in it. 0 turns inlining off.
  max_size: Size = 256,
  // How much larger the bundle may be than it would be with no inlining.
  max_growth: Size = 4096,
  // How many levels of nesting inlining may lead to. The default is the most that `json.parse`
  // reads.
  max_depth: Depth = 100,
}

// The json module reads and edits nothing deeper than this.
pub type Depth = Int where 0 <= it <= 10_000

// What a definition looks like in a bundle with no inlining. The root is the first.
pub data Outline {
  links: List<Link>,
  extent: Extent,
  // The size of a bare reference to it, and of the name and punctuation that list it.
  reference_size: Size,
  label_size: Size,
  // The levels of nesting around it.
  level: Size,
}

pub type Plan {
  is_inlined: List<Bool>,
  // The definitions that are still referred to after inlining.
  pub readonly referred_to: Set<Size>,
  pub readonly ranks: List<Size>,
}
  claim @ranks.size == @is_inlined.size

// Whether a link's target is written in its place.
pub fn Plan.replaces(self, link: Link) -> Bool {
  // The keywords beside a reference are never lost.
  claim if result { link.is_bare }
  claim result == @inlines(link)

  is_replaced(link, @is_inlined)
}

pub spec fn Plan.inlines(self, link: Link) -> Bool {
  link.is_bare and @is_inlined.get(link.target) == true
}

// Whether a link in the definition `number` can be written.
pub spec fn Plan.provides_for(self, link: Link, number: Int) -> Bool {
  0 <= number < @ranks.size
    and link.target < @ranks.size
    and if @inlines(link) {
      @ranks[link.target] < @ranks[number]
    } else {
      @referred_to.has(link.target)
    }
}

const above_all_labels: Size = 1 << 32

pub fn plan(outlines: [Outline], budget: Budget) -> Plan {
  require has_every_target(outlines)

  claim result.ranks.size == outlines.size

  // Each step of inlining goes down in rank, so it can't go on without end, and no other reference
  // is left without its definition.
  claim every number, outline in outlines {
    every link in outline.links { result.provides_for(link, number) }
  }

  references = Graph.of(outlines, (edges, outline) => {
    for link in outline.links { edges.add(link.target) }
  })

  components = references.strongly_connected_components()
  is_inlined = choose(outlines, components, budget)
  Plan {
    is_inlined,
    referred_to: targets_that_remain(outlines, is_inlined),
    ranks: List.filled_by(outlines.size, i => if is_inlined[i] {
      Size(components.labels[i])
    } else {
      above_all_labels
    }),
  }
}

fn has_every_target(outlines: [Outline]) -> Bool {
  outlines.all(outline => outline.links.all(link => link.target < outlines.size))
}

fn is_replaced(link: Link, is_inlined: [Bool]) -> Bool { link.is_bare and is_inlined[link.target] }

fn targets_that_remain(outlines: [Outline], is_inlined: [Bool]) -> Set<Size> {
  proved require is_inlined.size == outlines.size and has_every_target(outlines)

  claim every outline in outlines {
    every link in outline.links { is_replaced(link, is_inlined) or result.has(link.target) }
  }

  var targets = Set<Size>()
  for outline in outlines {
    for link in outline.links {
      if not is_replaced(link, is_inlined) { targets.add(link.target) }
    }
  }

  targets
}

// Goes from the definitions that refer to nothing up to the root, and inlines each one that fits in
// what's left of the budget. That way a definition's final size is known when its turn comes.
fn choose(outlines: [Outline], components: Components, budget: Budget) -> List<Bool> {
  proved require components.labels.size == outlines.size and has_every_target(outlines)

  claim result.size == outlines.size
  claim every number, outline in outlines {
    if result[number] {
      every link in outline.links { components.labels[link.target] < components.labels[number] }
    }
  }

  uses = uses_of(outlines)
  var extents = outlines.map(outline => outline.extent)
  var is_inlined = List.filled(outlines.size, false), growth: i128 = 0
  for number in components.order {
    outline = outlines[number]
    var extent = outline.extent
    for link in outline.links {
      if not is_replaced(link, is_inlined) { continue }
      extent.size += extents[link.target].size - outlines[link.target].reference_size
      extent.depth = max(extent.depth, pointer.depth(link.at) + extents[link.target].depth)
    }

    extents[number] = extent
    if is_recursive(outline, number, components.labels) { continue }

    cost = cost_of_inlining(outline, extent, uses[number])
    if uses[number].bare > 0
        and extent.size <= budget.max_size
        and uses[number].deepest + extent.depth <= budget.max_depth
        and growth + cost <= budget.max_growth {
      is_inlined[number] = true
      growth += cost
    }
  }

  is_inlined
}

// A link leads to a lower label unless its target leads back, since the labels number the graph's
// strongly connected components.
fn is_recursive(outline: Outline, number: Size, labels: [u32]) -> Bool {
  outline.links.any(link => labels[link.target] >= labels[number])
}

// How many bare references a definition has, and how deep the deepest is. The others, which have
// keywords beside them, are never replaced, since merging two schemas can change what they accept.
data Uses { bare: Size = 0, deepest: Int = 0, has_others: Bool = false }

fn uses_of(outlines: [Outline]) -> List<Uses> {
  var uses = List.filled(outlines.size, Uses {})
  for outline in outlines {
    for link in outline.links {
      edit target = uses[link.target]
      if link.is_bare {
        target.bare += 1
        target.deepest = max(target.deepest, outline.level + pointer.depth(link.at))
      } else {
        target.has_others = true
      }
    }
  }

  uses
}

// Returns how many bytes the bundle would grow by, which is negative if it would shrink.
fn cost_of_inlining(outline: Outline, extent: Extent, uses: Uses) -> i128 {
  saved = if uses.has_others { 0 } else { outline.label_size + extent.size }
  i128(uses.bare) * (extent.size - outline.reference_size) - saved
}
