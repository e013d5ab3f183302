// Decides which definitions to write in place of the references to them. The others stay in
// the bundle's *defs*, which are its `$defs`, or in older drafts its `definitions`.
part proofs/inlining

import graph { Components, Graph }
import ./body { Extent, Link }
import ./pointer

// Sizes are in bytes of JSON with no whitespace.
pub data Budget {
  // The largest definition to inline, counting what's inlined in it. 0 turns inlining off.
  max_size: Size = 256,
  // How much larger the bundle may be than it would be with no inlining.
  max_growth: Size = 4096,
  // How many levels of nesting inlining may lead to. The default is the most that `json.parse`
  // reads.
  max_depth: Depth = 100,
}

// The json module reads and edits nothing deeper than this.
pub type Depth = Int where 0 <= it <= 10_000

// What a definition looks like in a bundle with no inlining. The root is the first.
pub data Outline {
  links: List<Link>,
  extent: Extent,
  // The size of a bare reference to it, and of the name and punctuation before and after it in the
  // defs.
  reference_size: Size,
  label_size: Size,
  // The levels of nesting around it.
  level: Size,
}

pub type Plan {
  is_inlined: List<Bool>,
  // The definitions that are still referred to after inlining.
  pub readonly referred_to: Set<Size>,
  // Only the proof that writing ends reads these. A definition outranks each one that's inlined in
  // it, so none can turn up inside itself.
  pub readonly ranks: List<Size>,
}
  claim @ranks.size == @is_inlined.size

// Whether a link's target is written in its place.
pub fn Plan.replaces(self, link: Link) -> Bool {
  // The keywords beside a reference are never lost.
  claim if result { link.is_bare }
  claim result == @inlines(link)

  is_replaced(link, @is_inlined)
}

pub spec fn Plan.inlines(self, link: Link) -> Bool {
  link.is_bare and @is_inlined.get(link.target) == true
}

// Whether a link in the definition `number` can be written.
pub spec fn Plan.provides_for(self, link: Link, number: Int) -> Bool {
  0 <= number < @ranks.size
    and link.target < @ranks.size
    and if @inlines(link) {
      @ranks[link.target] < @ranks[number]
    } else {
      @referred_to.has(link.target)
    }
}

// What a plan does to the bundle's size and depth. Each list has an entry for each definition.
spec data Account {
  // The bytes that are added where it takes the place of a bare reference.
  gains: List<Int>,
  // The bytes that are saved by leaving it out of the defs.
  savings: List<Int>,
  // Its depth if it's inlined, counting what's inlined in it.
  depths: List<Int>,
}

spec fn gain_of(links: [Link], gains: [Int]) -> Int {
  links.sum(link => if link.is_bare { gains.get(link.target) else 0 } else { 0 })
}

spec fn total_gain(outlines: [Outline], gains: [Int]) -> Int {
  outlines.sum(outline => gain_of(outline.links, gains))
}

spec fn Account.growth(self, outlines: [Outline]) -> Int {
  total_gain(outlines, @gains) - @savings.sum()
}

// Whether each entry is right, and what's inlined is neither too large nor too deep.
spec fn Account.fits(self, outlines: [Outline], is_inlined: [Bool], budget: Budget) -> Bool {
  outlines.size == is_inlined.size == @gains.size == @savings.size == @depths.size
    and (every number, outline in outlines {
      size = outline.extent.size + gain_of(outline.links, @gains)
      if is_inlined[number] {
        size <= budget.max_size
          and @gains[number] == size - outline.reference_size
          and (@savings[number] == 0 or @savings[number] == outline.label_size + size)
          and outline.extent.depth <= @depths[number]
      } else {
        @gains[number] == 0 and @savings[number] == 0
      }
    })
    and every number, outline in outlines {
      every link in outline.links {
        link.target < outlines.size
          and if link.is_bare and is_inlined[link.target] {
            depth = pointer.depth(link.at) + @depths[link.target]
            outline.level + depth <= budget.max_depth
              and (not is_inlined[number] or depth <= @depths[number])
          } else {
            @savings[link.target] == 0
          }
      }
    }
}

// The root is never inlined, since it can't be left out.
spec fn is_within(outlines: [Outline], is_inlined: [Bool], budget: Budget, growth: Int) -> Bool {
  opaque

  is_inlined.first() != true and any account: Account {
    account.fits(outlines, is_inlined, budget) and account.growth(outlines) <= growth
  }
}

// Whether there would be defs with no inlining, and there are none now.
spec fn Plan.drops_defs(self) -> Bool {
  @ranks.size > 1 and every number in @referred_to { number == 0 }
}

// An inlined definition's rank is its component's label, which is above those of all that it refers
// to. Any other may be recursive, and is never written inside another, so it outranks every u32.
const highest_rank: Size = 1 << 32

// `empty_defs_size` is the bytes that the defs take, beyond those of their entries.
pub fn plan(outlines: [Outline], empty_defs_size: Size, budget: Budget) -> Plan {
  require has_every_target(outlines)

  claim result.ranks.size == outlines.size

  // Each step of inlining goes down in rank, so it can't go on without end, and no other reference
  // is left without its definition.
  claim every number, outline in outlines {
    every link in outline.links { result.provides_for(link, number) }
  }

  // It keeps to the budget, and really leaves out each definition whose bytes it counts as saved.
  spec allowed = budget.max_growth + if result.drops_defs() { empty_defs_size } else { 0 }
  claim is_within(outlines, result.is_inlined, budget, allowed)
  claim every number in result.referred_to {
    any outline in outlines {
      any link in outline.links { link.target == number and not result.inlines(link) }
    }
  }

  // The order of the edges sets the labels, and so which definitions get the budget first. They're
  // sorted, since copies of one schema may have their members in different orders.
  references = Graph.of(outlines, (edges, outline) => {
    for link in outline.links.sorted_by(each => each.at[..]) { edges.add(link.target) }
  })

  components = references.strongly_connected_components()

  // A definition that doesn't fit at its turn may be paid for by later ones, so all are tried
  // first.
  var choice = choose(outlines, components, budget, limits_growth: false)
  var referred_to = targets_that_remain(outlines, choice.is_inlined)
  saved = if outlines.size > 1 and referred_to.all(number => number == 0) {
    empty_defs_size
  } else {
    0
  }

  if choice.growth - saved > budget.max_growth {
    choice = choose(outlines, components, budget, limits_growth: true)
    referred_to = targets_that_remain(outlines, choice.is_inlined)
  }

  is_inlined = choice.is_inlined
  Plan {
    is_inlined,
    referred_to,
    ranks: List.filled_by(outlines.size, i => if is_inlined[i] {
      Size(components.labels[i])
    } else {
      highest_rank
    }),
  }
}

fn has_every_target(outlines: [Outline]) -> Bool {
  outlines.all(outline => outline.links.all(link => link.target < outlines.size))
}

fn is_replaced(link: Link, is_inlined: [Bool]) -> Bool { link.is_bare and is_inlined[link.target] }

fn targets_that_remain(outlines: [Outline], is_inlined: [Bool]) -> Set<Size> {
  proved require is_inlined.size == outlines.size and has_every_target(outlines)

  claim every outline in outlines {
    every link in outline.links { is_replaced(link, is_inlined) or result.has(link.target) }
  }

  claim every number in result {
    any outline in outlines {
      any link in outline.links { link.target == number and not is_replaced(link, is_inlined) }
    }
  }

  var targets = Set<Size>()
  for outline in outlines {
    for link in outline.links {
      if not is_replaced(link, is_inlined) { targets.add(link.target) }
    }
  }

  targets
}

// `growth` is in bytes, and counts the defs as staying, even if they're left empty.
data Choice { is_inlined: List<Bool>, growth: i128 }

// Goes from the definitions that refer to nothing up to the root, and inlines each one that fits in
// what's left of the budget. That way a definition's final size is known when its turn comes.
fn choose(
  outlines: [Outline],
  components: Components,
  budget: Budget,
  limits_growth: Bool,
) -> Choice {
  proved require components.labels.size == outlines.size and has_every_target(outlines)

  claim result.is_inlined.size == outlines.size
  claim every number, outline in outlines {
    if result.is_inlined[number] {
      every link in outline.links { components.labels[link.target] < components.labels[number] }
    }
  }

  claim is_within(outlines, result.is_inlined, budget, result.growth)
  claim if limits_growth { result.growth <= budget.max_growth }

  uses = uses_of(outlines)
  var extents = outlines.map(outline => outline.extent)
  var is_inlined = List.filled(outlines.size, false), growth: i128 = 0
  var order = List.filled_by(outlines.size, i => Size(i))
  order.sort_by_int(number => Int(components.labels[number]))

  spec var account = Account.empty(outlines.size)
  for done, number in order {
    invariant is_inlined.size == outlines.size == extents.size and is_inlined.first() != true
    invariant account.fits(outlines, is_inlined, budget)
    invariant account.growth(outlines) == growth
    invariant every i in done..order.size { not is_inlined[order[i]] }
    invariant every n, outline in outlines {
      if is_inlined[n] {
        account.gains[n] == extents[n].size - outline.reference_size
          and account.depths[n] == extents[n].depth
          and (every link in outline.links {
            components.labels[link.target] < components.labels[n]
          })
          and every i in done..order.size { components.labels[n] <= components.labels[order[i]] }
      }
    }

    outline = outlines[number]
    if number == 0 or is_recursive(outline, number, components.labels) { continue }

    extent = extent_with_inlined(outline, outlines, extents, is_inlined)
    prove extent.size == outline.extent.size + gain_of(outline.links, account.gains)

    cost = cost_of_inlining(outline, extent, uses[number])
    if uses[number].bare > 0
        and extent.size <= budget.max_size
        and uses[number].deepest + extent.depth <= budget.max_depth
        and (not limits_growth or growth + cost <= budget.max_growth) {
      spec gain = extent.size - outline.reference_size
      proof one_gain(outlines, account.gains, number, gain)
      prove every n, other in outlines {
        if n == number or is_inlined[n] {
          gain_of(other.links, account.gains.with_item_at(number, gain))
            == gain_of(other.links, account.gains)
        }
      } by {
        no_link_no_gain(other.links, account.gains, number, gain)
      }

      spec account = account.with_inlined(number, outline, extent, uses[number])

      is_inlined[number] = true
      extents[number] = extent
      growth += cost
    }
  }

  Choice { is_inlined, growth }
}

fn extent_with_inlined(
  outline: Outline,
  outlines: [Outline],
  extents: [Extent],
  is_inlined: [Bool],
) -> Extent {
  proved require outlines.size == extents.size == is_inlined.size
  proved require every link in outline.links { link.target < outlines.size }

  claim result.size
    == outline.extent.size + outline.links.sum(link => gain_at(link, outlines, extents, is_inlined))
  claim outline.extent.depth <= result.depth and every link in outline.links {
    if is_replaced(link, is_inlined) {
      pointer.depth(link.at) + extents[link.target].depth <= result.depth
    }
  }

  var extent = outline.extent
  for link in outline.links {
    if not is_replaced(link, is_inlined) { continue }
    extent.size += extents[link.target].size - outlines[link.target].reference_size
    extent.depth = max(extent.depth, pointer.depth(link.at) + extents[link.target].depth)
  }

  extent
}

// A link leads to a lower label unless its target leads back, since the labels number the graph's
// strongly connected components.
fn is_recursive(outline: Outline, number: Size, labels: [u32]) -> Bool {
  outline.links.any(link => labels[link.target] >= labels[number])
}

// How many bare references a definition has, and how deep the deepest is. The others, which have
// keywords beside them, are never replaced, since merging two schemas can change what they accept.
data Uses { bare: Size = 0, deepest: Int = 0, has_others: Bool = false }

fn uses_of(outlines: [Outline]) -> List<Uses> {
  proved require has_every_target(outlines)

  claim result.size == outlines.size
  claim every n, counted in result { counted.bare == bare_uses(outlines, n) }
  claim every outline in outlines {
    every link in outline.links { is_counted(link, outline.level, result) }
  }

  var uses = List.filled(outlines.size, Uses {})
  for i, outline in outlines {
    for j, link in outline.links {
      invariant every n, counted in uses {
        counted.bare == bare_uses(outlines[..i], n) + bare_links(outline.links[..j], n)
      }

      edit target = uses[link.target]
      if link.is_bare {
        target.bare += 1
        target.deepest = max(target.deepest, outline.level + pointer.depth(link.at))
      } else {
        target.has_others = true
      }
    }
  }

  uses
}

// Returns how many bytes the bundle would grow by, which is negative if it would shrink.
fn cost_of_inlining(outline: Outline, extent: Extent, uses: Uses) -> i128 {
  saved = if uses.has_others { 0 } else { outline.label_size + extent.size }
  i128(uses.bare) * (extent.size - outline.reference_size) - saved
}
