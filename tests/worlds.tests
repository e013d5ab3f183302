// Makes a random graph of schemas, and then writes it out as documents. So a test knows where each
// reference is meant to lead without resolving any.
import bundler { Dialect }
import json { Tree }
import random { Rng }
import ./keywords { slots }

// File names and definition names repeat, so that they clash.
const files: List<Text> = ["v1/root.json", "v1/a.json", "v2/a.json", "b.json", "v2/x/b.json"]
const names: List<Text> = ["a", "b", "a_b", "c/~ é"]
const escaped_names: List<Text> = ["a", "b", "a_b", "c~1~0 é"]

// `slot` says which keyword the reference is under.
pub data Edge { slot: Int, target: Int, is_bare: Bool }

// A node's title is its number, unless it's an alias, which has one bare edge and nothing else.
// A node with no name is the top of its file.
pub data Node {
  file: Int,
  name: Int?,
  has_id: Bool,
  is_alias: Bool = false,
  edges: List<Edge> = [],
}

// The root is a node in the first file. `dialect` is the bundle's, and no file's is newer.
pub data World {
  dialect: Dialect,
  file_dialects: List<Dialect>,
  nodes: List<Node>,
  root: Int,
  documents: List<(Text, Tree)> = [],
}

pub fn address_of(file: Int) -> Text { "https://x.test/{files[file]}" }

fn World.dialect_of(self, node: Node) -> Dialect { @file_dialects[node.file] }

pub fn is_older(dialect: Dialect) -> Bool { dialect is :draft4 | :draft6 | :draft7 }

pub fn id_keyword(dialect: Dialect) -> Str {
  if dialect is :draft4 { "id" } else { "$id" }
}

pub fn defs_keyword(dialect: Dialect) -> Str {
  if is_older(dialect) { "definitions" } else { "$defs" }
}

// In the older drafts, an id beside a `$ref` is written, but has no effect.
fn World.goes_by_id(self, node: Node) -> Bool {
  node.has_id and not (is_older(@dialect_of(node)) and node.is_alias)
}

// An older draft's id holds the anchor too, and below the top of a file it then names only that.
// So half of those ids have no anchor, and the rest can't be used without it.
fn World.has_anchor(self, number: Int) -> Bool { not @must_choose(number) or number % 2 == 0 }

fn World.claims_id(self, number: Int) -> Bool { not @must_choose(number) or number % 2 == 1 }

fn World.must_choose(self, number: Int) -> Bool {
  node = @nodes[number]
  node.has_id and node.name is not none and is_older(@dialect_of(node))
}

pub fn World.pointer(self, node: Node) -> Text {
  if node.name is some(name) {
    "/{defs_keyword(@dialect_of(node))}/{escaped_names[name]}"
  } else {
    ""
  }
}

pub fn World.root_uri(self) -> Text { "{address_of(0)}#{@pointer(@nodes[@root])}" }

// Returns the file that has this address, or holds the node with this id.
pub fn World.file_named(self, uri: Str) -> Int {
  if uri.strip_prefix("https://x.test/ids/")?.to_int() is some(number) {
    return @nodes[number].file
  }

  @documents.find_where(((address, _)) => address == uri) else panic("no file is called {uri}")
}

pub fn random_world(is_mixed: Bool, edit rng: Rng) -> World {
  var nodes = List<Node>()
  file_count = 1 + rng.below(files.size)
  for file in 0..file_count {
    nodes.push(Node { file, name: none, has_id: rng.chance(0.3) })
    for name in 0..names.size {
      if rng.chance(0.6) { nodes.push(Node { file, name, has_id: rng.chance(0.2) }) }
    }
  }

  // Most edges go forward, or nearly everything would be recursive. An alias's always does.
  for i in 0..nodes.size {
    later = nodes.size - i - 1
    nodes[i].is_alias = later > 0 and rng.chance(0.2)
    for slot in random_slots(if nodes[i].is_alias { 1 } else { rng.below(5) }, edit rng) {
      is_forward = nodes[i].is_alias or rng.chance(0.9)
      if is_forward and later == 0 { continue }
      target = if is_forward { i + 1 + rng.below(later) } else { rng.below(nodes.size) }
      nodes[i].edges.push(Edge { slot, target, is_bare: nodes[i].is_alias or rng.chance(0.8) })
    }
  }

  root = if rng.chance(0.5) { 0 } else { rng.below(nodes.count(node => node.file == 0)) }
  newest = rng.below(Dialect.all.size)
  file_dialects = List.filled_by(file_count, _ => {
    Dialect.all[if is_mixed { rng.below(newest + 1) } else { newest }]
  })

  var world = World { dialect: Dialect.all[newest], file_dialects, nodes, root }
  for i in 0..nodes.size {
    if world.could_see_contains(i) {
      world.nodes[i].edges.retain(edge => slots[edge.slot].0 != "/unevaluatedItems")
    }
  }

  for i, node in nodes {
    if node.name is none {
      document = json.parse(world.written(i, edit rng)).tree()
      world.documents.push((address_of(node.file), document))
    }
  }

  world
}

// Whether an `unevaluatedItems` in this node might be refused. unevaluated.tests covers those.
fn World.could_see_contains(self, number: Int) -> Bool {
  node = @nodes[number]
  if node.is_alias or @dialect_of(node) is not :draft2019 or @dialect is :draft2019 { return false }
  reached = @reached_from(number).keys() + [number]
  reached.any(other => @nodes[other].edges.any(edge => slots[edge.slot].0 == "/contains"))
}

// Picks slots that are under different keywords, so that they fit in one schema.
fn random_slots(count: Int, edit rng: Rng) -> List<Int> {
  var by_keyword = Map<Text, Int>()
  while by_keyword.size < count {
    slot = rng.below(slots.size)
    by_keyword[slots[slot].1.cut(':').0] = slot
  }

  by_keyword.values()
}

fn World.written(self, number: Int, edit rng: Rng) -> Text {
  node = @nodes[number]
  own = @dialect_of(node)
  id = if node.has_id { "/ids/{number}" } else { "" }
  var members = List<Text>()
  if is_older(own) {
    anchor = if @has_anchor(number) { "n{number}" } else { "" }
    members.push("\"{id_keyword(own)}\": \"{id}#{anchor}\"")
  } else {
    anchor = if own is :draft2020 and rng.chance(0.3) { "$dynamicAnchor" } else { "$anchor" }
    members.push("\"{anchor}\": \"n{number}\"")
    if node.has_id { members.push("\"$id\": \"{id}\"") }
  }

  if own is :draft2019 and rng.chance(0.3) { members.push(`"$recursiveAnchor": true`) }
  if number == 0 or (node.name is none and (own != @file_dialects[0] or rng.chance(0.5))) {
    members.push("\"$schema\": \"{own.uri}\"")
  }

  if not node.is_alias { members.push("\"title\": \"{number}\"") }
  for edge in node.edges {
    reference = "\"$ref\": {json.quote(@spelling(number, edge.target, edit rng))}"
    beside = if edge.is_bare { "" } else { `, "minimum": 1` }
    members.push(
      if node.is_alias {
        reference
      } else {
        slots[edge.slot].1.replace("@", "\{{reference}{beside}}")
      }
    )
  }

  var definitions = List<Text>()
  for i, other in @nodes {
    if node.name is none and other.file == node.file and other.name is some(name) {
      definitions.push("{json.quote(names[name])}: {@written(i, edit rng)}")
    }
  }

  members.push("\"{defs_keyword(own)}\": \{{definitions.join(",")}}")
  "\{{members.join(",")}}"
}

// Picks one of the ways in which one node can refer to another.
fn World.spelling(self, from: Int, to: Int, edit rng: Rng) -> Text {
  source = @nodes[from]
  target = @nodes[to]
  if @goes_by_id(target) and rng.chance(0.5) {
    is_plain = @claims_id(to) and (not @has_anchor(to) or rng.chance(0.5))
    return if is_plain { "/ids/{to}" } else { "/ids/{to}#n{to}" }
  }

  is_under_id = @goes_by_id(source) or @goes_by_id(@nodes[@top_of(source)])
  depth = if is_under_id { 1 } else { files[source.file].count("/") }
  document = match rng.below(4) {
    0 if source.file == target.file and not @goes_by_id(source) => ""
    1 => address_of(target.file)
    2 if @goes_by_id(@nodes[@top_of(target)]) => "/ids/{@top_of(target)}"
    else => "./" + "../".repeat(depth) + files[target.file]
  }

  has_anchor = not @goes_by_id(target) and not (is_older(@dialect_of(target)) and target.is_alias)
  if has_anchor and rng.chance(0.3) { return "{document}#n{to}" }
  "{document}#{@pointer(target).replace(" ", "%20")}"
}

fn World.top_of(self, node: Node) -> Int {
  @nodes.find_where(other => other.file == node.file) else panic("a node is in its own file")
}

pub fn World.past_aliases(self, start: Int) -> Int {
  if @nodes[start].is_alias { @past_aliases(@nodes[start].edges[0].target) } else { start }
}

// Whether a node is translated from before this draft, into it or a later one.
pub fn World.passes(self, node: Node, draft: Dialect) -> Bool {
  Int(@dialect_of(node)) < Int(draft) <= Int(@dialect)
}

// Returns the pointer to an edge from its node's copy, or none if translation leaves it out.
pub fn World.site_of(self, node: Node, edge: Edge) -> Text? {
  at = slots[edge.slot].0
  has_list_of_items = node.edges.any(other => slots[other.slot].0 == "/items/1")
  match at {
    "/contains" | "/propertyNames" if @passes(node, :draft6) => none
    "/if" | "/then" | "/else" if @passes(node, :draft7) => none
    "/items/if" if @passes(node, :draft7) => none
    "/dependentSchemas/$defs" if @passes(node, :draft2019) => none
    "/unevaluatedItems" | "/unevaluatedProperties" if @passes(node, :draft2019) => none
    "/dependencies/id" if @passes(node, :draft2019) => "/dependentSchemas/id"
    "/additionalItems" if @passes(node, :draft2020) and has_list_of_items => "/items"
    "/additionalItems" | "/prefixItems/0" if @passes(node, :draft2020) => none
    "/items/1" if @passes(node, :draft2020) => "/prefixItems/1"
    else => at
  }
}

// Returns the keywords of a node's copy that have other names in the node.
pub fn World.renamed_in(self, node: Node) -> List<Text> {
  sites = node.edges.filter_map(edge => @site_of(node, edge))
  var renamed = List<Text>()
  if sites.has("/dependentSchemas/id") { renamed += ["dependentRequired", "dependentSchemas"] }
  if sites.has("/prefixItems/1") { renamed.push("prefixItems") }
  if sites.has("/prefixItems/1") and sites.has("/items") { renamed.push("items") }
  renamed
}

fn World.targets_of(self, node: Node) -> List<Int> {
  kept = node.edges.filter(edge => node.is_alias or @site_of(node, edge) is not none)
  kept.map(edge => edge.target)
}

// Returns the id that the bundle should have.
pub fn World.id(self) -> Tree? {
  if @root != 0 { return none }
  if @file_dialects[0] == @dialect { return @documents[0].1.get(id_keyword(@dialect)) }
  if @nodes[0].has_id { :text("/ids/0") } else { none }
}

// Returns the nodes that are one or more edges from `start`.
pub fn World.reached_from(self, start: Int) -> Set<Int> {
  var reached = Set.of(@targets_of(@nodes[start]))
  for _ in @nodes {
    for node in reached.keys() { reached.extend(@targets_of(@nodes[node])) }
  }

  reached
}
