// Makes a random graph of schemas, and then writes it out as documents. So a test knows where each
// reference is meant to lead without resolving any.
import json { Tree }
import random { Rng }

// File names and definition names repeat, so that they clash.
const files: List<Text> = ["v1/root.json", "v1/a.json", "v2/a.json", "b.json", "v2/x/b.json"]
const names: List<Text> = ["a", "b", "a_b", "c/~ é"]
const escaped_names: List<Text> = ["a", "b", "a_b", "c~1~0 é"]

// Each place that an edge can go: the pointer to it, and the member that puts it there.
pub const slots: List<(Text, Text)> = [
  ("/not", `"not": @`),
  ("/anyOf/1", `"anyOf": [true, @]`),
  ("/properties/$ref", `"properties": {"$ref": @}`),
  ("/items/if", `"items": {"if": @}`),
]

pub data Edge { target: Int, is_bare: Bool }

// A node's title is its number, unless it's an alias, which has one bare edge and nothing else.
// Node 0 is the root. A node with no name is the top of its file.
pub data Node {
  file: Int,
  name: Int?,
  has_id: Bool,
  is_alias: Bool = false,
  edges: List<Edge> = [],
}

pub data World { nodes: List<Node>, documents: List<(Text, Tree)> }

pub fn address_of(file: Int) -> Text { "https://x.test/{files[file]}" }

pub fn Node.pointer(self) -> Text {
  if @name is some(name) { "/$defs/{escaped_names[name]}" } else { "" }
}

pub fn random_world(edit rng: Rng) -> World {
  var nodes = List<Node>()
  file_count = 1 + rng.below(files.size)
  for file in 0..file_count {
    nodes.push(Node { file, name: none, has_id: false })
    for name in 0..names.size {
      if rng.chance(0.6) { nodes.push(Node { file, name, has_id: rng.chance(0.2) }) }
    }
  }

  // Most edges go forward, or nearly everything would be recursive. An alias's always does.
  for i in 0..nodes.size {
    later = nodes.size - i - 1
    nodes[i].is_alias = later > 0 and rng.chance(0.2)
    for _ in 0..if nodes[i].is_alias { 1 } else { rng.below(slots.size + 1) } {
      is_forward = nodes[i].is_alias or rng.chance(0.9)
      if is_forward and later == 0 { continue }
      target = if is_forward { i + 1 + rng.below(later) } else { rng.below(nodes.size) }
      nodes[i].edges.push(Edge { target, is_bare: nodes[i].is_alias or rng.chance(0.8) })
    }
  }

  var documents = List<(Text, Tree)>()
  for i, node in nodes {
    if node.name is none {
      documents.push((address_of(node.file), json.parse(written(nodes, i, edit rng)).tree()))
    }
  }

  World { nodes, documents }
}

fn written(nodes: [Node], number: Int, edit rng: Rng) -> Text {
  node = nodes[number]
  var members: List<Text> = ["\"$anchor\": \"n{number}\""]
  if node.has_id { members.push("\"$id\": \"/ids/{number}\"") }
  if not node.is_alias { members.push("\"title\": \"{number}\"") }
  for slot, edge in node.edges {
    reference = "\"$ref\": {json.quote(spelling(nodes, number, edge.target, edit rng))}"
    beside = if edge.is_bare { "" } else { `, "minimum": 1` }
    members.push(
      if node.is_alias { reference } else { slots[slot].1.replace("@", "\{{reference}{beside}}") }
    )
  }

  var definitions = List<Text>()
  for i, other in nodes {
    if node.name is none and other.file == node.file and other.name is some(name) {
      definitions.push("{json.quote(names[name])}: {written(nodes, i, edit rng)}")
    }
  }

  members.push("\"$defs\": \{{definitions.join(",")}}")
  "\{{members.join(",")}}"
}

// Picks one of the ways in which one node can refer to another.
fn spelling(nodes: [Node], from: Int, to: Int, edit rng: Rng) -> Text {
  source = nodes[from]
  target = nodes[to]

  // An id is only used inside its own file, since a bundler couldn't ask for the file by it.
  is_same_file = source.file == target.file
  if target.has_id and is_same_file and rng.chance(0.5) { return "/ids/{to}#n{to}" }

  depth = if source.has_id { 1 } else { files[source.file].count("/") }
  document = match rng.below(3) {
    0 if is_same_file and not source.has_id => ""
    1 => address_of(target.file)
    else => "./" + "../".repeat(depth) + files[target.file]
  }

  if not target.has_id and rng.chance(0.3) { return "{document}#n{to}" }
  "{document}#{target.pointer().replace(" ", "%20")}"
}

pub fn World.past_aliases(self, start: Int) -> Int {
  if @nodes[start].is_alias { @past_aliases(@nodes[start].edges[0].target) } else { start }
}

// Returns the nodes that are one or more edges from `start`.
pub fn World.reached_from(self, start: Int) -> Set<Int> {
  var reached = Set.of(@nodes[start].edges.map(edge => edge.target))
  for _ in @nodes {
    for node in reached.keys() { reached.extend(@nodes[node].edges.map(edge => edge.target)) }
  }

  reached
}
