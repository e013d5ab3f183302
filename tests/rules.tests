// Checks bundles of random documents against the graphs that they were written from: their
// references, requests, map and budget, and what order and a list of keywords do to them.
import bundler { Budget, Bundle, Bundler, Location, Refusal }
import json { Tree }
import random { Rng }
import ./sites { sorted }
import ./worlds { World, address_of, id_keyword, is_older, defs_keyword, random_world }

// Each seed makes ten worlds in one draft, and ten of mixed drafts.
const mixtures: List<Bool> = List.filled(10, false) + List.filled(10, true)

fn random_budget(edit rng: Rng) -> Budget {
  Budget {
    max_size: rng.below(600),
    max_growth: rng.below(3) * rng.below(200),
    max_depth: 4 + rng.below(12),
  }
}

fn with_root(world: World, leave_out: [Text] = []) -> Bundler {
  Bundler.new(
    world.root_uri(),
    world.documents[0].1,
    bundle_dialect: world.dialect,
    leave_out: leave_out,
  )
}

fn with_all_documents(world: World, leave_out: [Text] = []) -> Bundler {
  var started = with_root(world, leave_out)
  for (address, document) in world.documents { started.supply(address, document) }
  started
}

fn value_at(schema: Tree, pointer: Str) -> Tree {
  var value = copy schema
  for step in pointer.split('/').list()[1..] {
    value = match value {
      :list(items) => items[step.to_int() else panic("{pointer} dangles")]
      else => value.get(step.replace("~1", "/").replace("~0", "~")) else panic("{pointer} dangles")
    }
  }

  value
}

// Walks a bundle and its graph side by side, and records which node is at each pointer.
fn walk(world: World, bundle: Bundle, at: Str, number: Int, edit seen: Map<Text, Int>) {
  if seen.put(at, number) is some(earlier) {
    expect earlier == number
    return
  }

  node = world.nodes[number]
  schema = value_at(bundle.schema, at)
  expect schema.get("title")?.as_text() == "{number}"
  expect bundle.origin_of("{at}/title")
    == Location { document: address_of(node.file), pointer: "{world.pointer(node)}/title" }

  for edge in node.edges {
    slot = world.site_of(node, edge) else continue
    site = value_at(schema, slot)
    expect (site.get("minimum") is none) == (edge.is_bare or world.passes(node, :draft2019))
    next = if site.get("$ref")?.as_text() is some(reference) {
      reference.strip_prefix("#")?.percent_decode() else panic("{reference} leaves the bundle")
    } else {
      at + slot
    }

    walk(world, bundle, next, world.past_aliases(edge.target), edit seen)
  }
}

fn nodes_in(world: World, bundle: Bundle) -> Map<Text, Int> {
  var seen = Map<Text, Int>()
  walk(world, bundle, "", world.past_aliases(world.root), edit seen)
  seen
}

test "each reference leads where it did, and the bundle holds nothing else" (seed: u64) {
  var rng = random.new(seed)
  for is_mixed in mixtures {
    world = random_world(is_mixed, edit rng)
    bundle = with_all_documents(world).bundle(random_budget(edit rng))
    seen = nodes_in(world, bundle)
    var schema = copy bundle.schema
    expect schema.remove(id_keyword(world.dialect)) == world.id()

    text = schema.json()
    expect text.count(`"title"`) == seen.size
    expect ["$id", `"id":"`, "$anchor", "Anchor"].all(name => not text.contains(name))

    var mapped = Set.of(seen.keys())
    for at, number in seen {
      mapped.extend(world.renamed_in(world.nodes[number]).map(keyword => "{at}/{keyword}"))
    }

    expect Set.of(bundle.origins.keys()) == mapped
  }
}

// Checks that the map leads from a value, and from all inside it, to one like it in its source.
fn trace_back(world: World, bundle: Bundle, at: Str, value: Tree) {
  if bundle.origin_of(at) is some(origin) {
    source = value_at(world.documents[world.file_named(origin.document)].1, origin.pointer)
    expect match value {
      :list(_) => source is :list(_)
      :object(_) => source is :object(_)
      else => source == value or (at.ends_with("/$ref") and origin.pointer.ends_with("/$ref"))
    }
  } else {
    expect ["$schema", id_keyword(world.dialect), defs_keyword(world.dialect)].has(at[1..])
  }

  match value {
    :list(items) => for i, item in items { trace_back(world, bundle, "{at}/{i}", item) }
    :object(fields) => for i, name in fields.names {
      step = name.replace("~", "~0").replace("/", "~1")
      trace_back(world, bundle, "{at}/{step}", fields.values[i])
    }
    else => {}
  }
}

test "the map leads from each copied value to a place that's really in its source" (seed: u64) {
  var rng = random.new(seed)
  for is_mixed in mixtures {
    world = random_world(is_mixed, edit rng)
    bundle = with_all_documents(world).bundle(random_budget(edit rng))
    trace_back(world, bundle, "", bundle.schema)
  }
}

test "inlining keeps to its budget, renames nothing and leaves recursion alone" (seed: u64) {
  var rng = random.new(seed)
  for is_mixed in mixtures {
    world = random_world(is_mixed, edit rng)
    budget = random_budget(edit rng)
    started = with_all_documents(world)
    plain = started.bundle(Budget { max_size: 0 })
    bundle = started.bundle(budget)

    // With no inlining, a world's bundle is at most 5 levels deep.
    expect bundle.schema.is_within(
      plain.schema.json().size + budget.max_growth,
      max(budget.max_depth, 5),
    )

    homes = nodes_in(world, plain)
    for at, number in nodes_in(world, bundle) {
      if homes.get(at) == number { continue }
      expect at.count("/") > 2 or not at.starts_with("/{defs_keyword(world.dialect)}/")
      expect not world.reached_from(number).has(number)
      expect value_at(bundle.schema, at).json().size <= budget.max_size
    }
  }
}

test "the bundle with no limit on growth is the one given, just if it's within the limit" (
  seed: u64,
) {
  var rng = random.new(seed)
  for is_mixed in mixtures {
    started = with_all_documents(random_world(is_mixed, edit rng))
    budget = random_budget(edit rng)
    plain_size = started.bundle(Budget { max_size: 0 }).schema.json().size
    unlimited = started.bundle(Budget { ..budget, max_growth: 1 << 56 })
    growth = unlimited.schema.json().size - plain_size

    exact = started.bundle(Budget { ..budget, max_growth: max(growth, 0) })
    expect exact.schema == unlimited.schema and exact.origins == unlimited.origins
    if growth > 0 {
      short = started.bundle(Budget { ..budget, max_growth: growth - 1 })
      expect short.schema.json().size < plain_size + growth
    }
  }
}

test "just the documents that are reached are asked for, and their order changes nothing" (
  seed: u64,
) {
  var rng = random.new(seed)
  for is_mixed in mixtures {
    world = random_world(is_mixed, edit rng)
    var started = with_root(world)
    var supplied = Set.of([address_of(0)])
    while rng.choice(started.needs()) is some(request) {
      (address, document) = world.documents[world.file_named(request.address)]
      expect supplied.add(address)
      started.supply(address, document)
    }

    reached = world.reached_from(world.root).keys() + [world.root]
    expect supplied == Set.of(reached.map(number => address_of(world.nodes[number].file)))

    for budget in [Budget { max_size: 0 }, random_budget(edit rng)] {
      expected = with_all_documents(world).bundle(budget)
      bundle = started.bundle(budget)
      expect bundle.schema == expected.schema and bundle.origins == expected.origins
    }
  }
}

fn with_members_shuffled(value: Tree, edit rng: Rng) -> Tree {
  match value {
    :list(items) => :list(items.map(item => with_members_shuffled(item, edit rng)))
    :object(fields) => {
      var members = List<(Str, Tree)>()
      for i, name in fields.names {
        members.push((name, with_members_shuffled(fields.values[i], edit rng)))
      }

      rng.shuffle(edit members)
      json.from_members(members)
    }
    else => value
  }
}

// Copies of a schema may order their members differently, and the order of supply picks the copy.
test "the order of members changes nothing else, under any budget" (seed: u64) {
  var rng = random.new(seed)
  for is_mixed in mixtures {
    var world = random_world(is_mixed, edit rng)
    budget = Budget { max_size: 600, max_growth: rng.below(300) }
    expected = with_all_documents(world).bundle(budget)
    for edit document in world.documents {
      document.1 = with_members_shuffled(document.1, edit rng)
    }

    bundle = with_all_documents(world).bundle(budget)
    expect bundle.origins == expected.origins
    expect sorted(bundle.schema) == sorted(expected.schema)
  }
}

// No world has data or names that could be taken for these keywords.
fn deleted_by_hand(value: Tree, keywords: [Text]) -> Tree {
  match value {
    :list(items) => :list(items.map(item => deleted_by_hand(item, keywords)))
    :object(fields) => {
      var members = List<(Str, Tree)>()
      for i, name in fields.names {
        if keywords.has(name) { continue }
        members.push((name, deleted_by_hand(fields.values[i], keywords)))
      }

      json.from_members(members)
    }
    else => value
  }
}

test "a list is as good as deleting its keywords from the sources, or is refused" (seed: u64) {
  var rng = random.new(seed)
  for is_mixed in mixtures {
    world = random_world(is_mixed, edit rng)
    var keywords = List<Text>(), entries: List<Text> = ["x-*", "x-*", "Title", "*f", "a_b"]
    for keyword in ["title", "contentSchema", "minimum"] {
      if rng.chance(0.5) { continue }
      keywords.push(keyword)
      entries.push(if rng.chance(0.5) { keyword } else { "{keyword.first_bytes(5)}*" })
    }

    // A world's `minimum` is beside a `$ref`, so only the older drafts can do without it.
    var edited = copy world
    for file, dialect in world.file_dialects {
      idle = keywords.filter(keyword => keyword != "minimum" or is_older(dialect))
      edited.documents[file].1 = deleted_by_hand(world.documents[file].1, idle)
    }

    rng.shuffle(edit entries)
    budget = random_budget(edit rng)
    expected = with_all_documents(edited).bundle(budget)
    started = with_all_documents(world, entries)
    if expected.schema.json().contains(`"minimum"`) and keywords.has("minimum") {
      expect started.bundle(budget) fails Refusal { reason: :needed_keyword("minimum"), .. }
    } else {
      bundle = started.bundle(budget)
      expect bundle.schema == expected.schema and bundle.origins == expected.origins
      expect with_root(world, entries).needs() == with_root(edited).needs()
    }
  }
}
