// Why inlining one more definition changes the bundle's size by just its cost.
part of inlining

spec fn bare_links(links: [Link], target: Int) -> Int {
  links.count(link => link.is_bare and link.target == target)
}

spec fn bare_uses(outlines: [Outline], target: Int) -> Int {
  outlines.sum(outline => bare_links(outline.links, target))
}

spec fn is_counted(link: Link, level: Size, uses: [Uses]) -> Bool {
  counted = uses.get(link.target) else return false
  if link.is_bare { level + pointer.depth(link.at) <= counted.deepest } else { counted.has_others }
}

proof fn one_gain_in_links(links: [Link], gains: [Int], number: Int, gain: Int) {
  require gains.get(number) == 0
  claim gain_of(links, gains.with_item_at(number, gain))
    == gain_of(links, gains) + bare_links(links, number) * gain

  if links.size > 0 {
    one_gain_in_links(links[..links.size - 1], gains, number, gain)
  }
}

proof fn one_gain(outlines: [Outline], gains: [Int], number: Int, gain: Int) {
  require gains.get(number) == 0
  claim total_gain(outlines, gains.with_item_at(number, gain))
    == total_gain(outlines, gains) + bare_uses(outlines, number) * gain

  if outlines.last() is some(last) {
    one_gain(outlines[..outlines.size - 1], gains, number, gain)
    one_gain_in_links(last.links, gains, number, gain)
  }
}

spec fn Account.empty(count: Size) -> Account {
  zeros = range_list(0, count).map(_ => 0)
  Account { gains: zeros, savings: zeros, depths: zeros }
}

spec fn Account.with_inlined(
  self,
  number: Int,
  outline: Outline,
  extent: Extent,
  uses: Uses,
) -> Account {
  require 0 <= number < @gains.size, @gains.size == @savings.size == @depths.size

  Account {
    gains: @gains.with_item_at(number, extent.size - outline.reference_size),
    savings: @savings.with_item_at(
      number,
      if uses.has_others { 0 } else { outline.label_size + extent.size },
    ),
    depths: @depths.with_item_at(number, extent.depth),
  }
}

proof fn no_link_no_gain(links: [Link], gains: [Int], number: Int, gain: Int) {
  require 0 <= number < gains.size
  claim if every link in links { link.target != number } {
    gain_of(links, gains.with_item_at(number, gain)) == gain_of(links, gains)
  }
}

spec fn gain_at(link: Link, outlines: [Outline], extents: [Extent], is_inlined: [Bool]) -> Int {
  if not link.is_bare or is_inlined.get(link.target) != true { return 0 }
  (extents.get(link.target)?.size else 0) - (outlines.get(link.target)?.reference_size else 0)
}
