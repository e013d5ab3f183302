// Documents whose ids collide with each other, and with other documents' addresses.
import bundler { Budget, Bundle, Bundler, Dialect, Location, Refusal }
import json { Tree }
import random { Rng }
import ./sites { body_of, bundler_of, declaring, refusal_of, site, sorted, tree }

const no_inlining = Budget { max_size: 0 }

test "an id stands for a document that isn't supplied, and is ambiguous once that is" {
  root = ("root", `{"allOf": [{"$ref": "a"}, {"$ref": "b"}]}`)
  a = ("a", `{"$id": "b", "type": "null"}`)
  b = ("b", `{"type": "string"}`)
  expect body_of(bundler_of([root, a]).bundle())
    == tree(`{"allOf": [{"type": "null"}, {"type": "null"}]}`)
  expect bundler_of([root, b]).needs().map(request => request.address) == [site + "a"]

  started = bundler_of(each([root, a, b], [root, b, a]))
  expect refusal_of(() => started.bundle()) == "root#/allOf/1: this could mean either a or b"
}

test "a name doesn't depend on whether a document came before the one that embeds it" {
  root = ("root", `{"allOf": [{"$ref": "b"}, {"$ref": "m"}, {"$ref": "n"}]}`)
  b = ("b", `{"not": {"$ref": "#/$defs/c"}, "$defs": {"c": {"$id": "urn:same", "type": "null"}}}`)
  m = ("m", `{"$id": "urn:same", "type": "string"}`)
  n = (
    "n",
    `
      {"$defs": {"b": {"$id": "b", "not": {"$ref": "#/$defs/c"},
       "$defs": {"c": {"$id": "urn:same", "type": "null"}}}}}
      `,
  )

  // Once n has come, b is no longer asked for.
  expect bundler_of([root, b, m, n]).bundle(no_inlining).schema
    == bundler_of([root, n, m]).bundle(no_inlining).schema
}

test "a name doesn't depend on order, even if an embedding document has one id twice" {
  root = ("root", `{"allOf": [{"$ref": "b#/not"}, {"$ref": "n#/if"}]}`)
  b = ("b", `{"not": {"$id": "urn:same", "type": "null"}}`)
  n = (
    "n",
    `{"if": {"$id": "urn:same"}, "then": {"$id": "b", "not": {"$id": "urn:same", "type": "null"}}}`,
  )
  expect bundler_of([root, b, n]).bundle(no_inlining).schema
    == bundler_of([root, n]).bundle(no_inlining).schema
}

test "what's inlined doesn't depend on which copy of a document was supplied" {
  root = ("root", `{"allOf": [{"$ref": "b"}, {"$ref": "n"}]}`)
  to_x = `"anyOf": [{"$ref": "x"}, {"$ref": "x"}]`
  to_y = `"oneOf": [{"$ref": "y"}, {"$ref": "y"}]`
  b = "\{{to_x}, {to_y}}"
  n = `{"$defs": {"b": {"$id": "b", ` + "{to_y}, {to_x}}}}"
  large = "\{\"title\": \"{"a".repeat(200)}\"}"

  // There's room for x or y, and not for both. Once n has come, b is no longer asked for.
  budget = Budget { max_growth: 200 }
  var started = bundler_of([root, ("n", n[..]), ("x", large[..]), ("y", large[..])])
  without_b = started.bundle(budget).schema
  started.supply(site + "b", tree(b))
  expect sorted(started.bundle(budget).schema) == sorted(without_b)
}

test "an anchor in an id isn't lost to a lookalike that lacks it" {
  root = ("root", `{"$schema": "http://json-schema.org/draft-07/schema#", "not": {"$ref": "b#c"}}`)
  a = ("a", `{"$id": "urn:same", "type": "null"}`)
  b = ("b", `{"$id": "urn:same#c", "type": "null"}`)
  expect body_of(bundler_of(each([root, a, b], [root, b, a])).bundle())
    == tree(`{"not": {"type": "null"}}`)
}

test "an id with a fragment doesn't stand for its document" {
  root = declaring(:draft7, `{"properties":{"a":{"$id":"t#a","type":"null"},"b":{"$ref":"t"}}}`)
  t = declaring(:draft7, `{"type":"string"}`)
  expected = tree(`{"properties":{"a":{"type":"null"},"b":{"type":"string"}}}`)

  var started = bundler_of([("r", root)])
  expect started.needs().map(request => request.address) == [site + "t"]
  expect refusal_of(() => started.bundle())
    == "r#/properties/b: this needs t, which hasn't been supplied"
  started.supply(site + "t", tree(`{"type":"string"}`))
  expect body_of(started.bundle()) == expected
  expect body_of(bundler_of([("r", root), ("t", t)]).bundle()) == expected
}

test "an id with a fragment doesn't stand for a pointer in its document" {
  root = `{"properties":{"a":{"$id":"t#a","items":{"type":"null"}},"b":{"$ref":"t#/items"}}}`
  var started = bundler_of([("r", declaring(:draft7, root))])
  expect started.needs().map(request => request.address) == [site + "t"]
  started.supply(site + "t", tree(`{"items":{"type":"string"}}`))
  expect body_of(started.bundle())
    == tree(`{"properties":{"a":{"items":{"type":"null"}},"b":{"type":"string"}}}`)
}

test "an id with a fragment names its anchor, and an empty fragment counts as none" {
  (id, reference) = each(("t#a", "t#a"), ("t#", "t"))
  root = `{"properties":{"a":{"$id":"ID","type":"null"},"b":{"$ref":"TO"}}}`
  started = bundler_of([("r", declaring(:draft7, root.replace("ID", id).replace("TO", reference)))])
  expect started.needs().is_empty()
  expect body_of(started.bundle())
    == tree(`{"properties":{"a":{"type":"null"},"b":{"type":"null"}}}`)
}

test "an id with a fragment is the base of the anchors and references below it" {
  root = `
    {"not": {"$id": "v2/t#a", "if": {"$id": "#b", "title": "inner"}, "then": {"$ref": "TO"}},
     "if": {"$ref": "v2/t#b"}}
    `.replace("TO", each("#/if", "t#/if", "#b", "u"))
  inner = `{"title": "inner"}`
  var started = bundler_of([("r", declaring(:draft7, root)), ("v2/u", declaring(:draft7, inner))])
  expect body_of(started.bundle())
    == tree(`{"not": {"if": @, "then": @}, "if": @}`.replace("@", inner))

  started.supply(site + "v2/t", tree(declaring(:draft7, `{}`)))
  expect refusal_of(() => started.bundle()) == "r#/if: this could mean either r#/not or v2/t"
}

test "a # at the end of an id doesn't make a copy into another schema" {
  root = ("root", `{"$schema": "http://json-schema.org/draft-04/schema#", "not": {"$ref": "b"}}`)
  b = ("b", `{"id": "b#", "type": "null"}`)
  n = ("n", `{"definitions": {"b": {"id": "b", "type": "null"}}}`)
  expect body_of(bundler_of([root, b, n]).bundle()) == tree(`{"not": {"type": "null"}}`)
}

const spellings_of_b: List<Text> = ["b", "./b", "/c/../b", "//x.test/b", "HTTPS://X.test/b"]

// Returns the schema `{"type": "null"}`, with each way to give it the URI of b and a dialect.
fn copies_of_b(dialect: Dialect) -> List<Tree> {
  var copies = List<Tree>()
  for id in spellings_of_b + spellings_of_b.map(spelling => spelling + "#") {
    var schema = tree(`{"type": "null"}`)
    _ = schema.put(dialect.id_keyword(), :text(id))
    copies.push(schema)
    for uri in [dialect.uri, dialect.uri.trim_suffix("#"), "http://json-schema.org/schema#"] {
      _ = schema.put("$schema", :text(uri))
      copies.push(schema)
    }
  }

  copies
}

test "copies are one schema, however they spell their id and dialect" {
  dialect = each(Dialect.all)
  for spelled in copies_of_b(dialect) {
    var started = Bundler.new(site + "root", reference_to("b"), dialect)
    started.supply(site + "b", tree(`{"type": "null"}`))
    started.supply(site + "mirror", spelled)
    started.supply(site + "holder", json.from_members([("not", spelled)]))
    expect body_of(started.bundle()) == tree(`{"type": "null"}`)

    // Nor is it a different document at the same address.
    started.supply(site + "b", spelled)
  }
}

test "copies differ if they spell an inner anchor's id, or an inner $schema, in two ways" {
  (alone, embedded) = each(
    (`{"$id": "#a"}`, `{"$id": "e#a"}`),
    (declaring(:draft7, `{}`), `{"$schema": "http://json-schema.org/draft-07/schema"}`),
  )

  root = `{"allOf": [{"$ref": "e"}, {"$ref": "f"}]}`
  e = `{"items": @}`.replace("@", alone)
  f = `{"definitions": {"e": {"$id": "e", "items": @}}}`.replace("@", embedded)
  expect refusal_of(() => bundler_of([("r", root), ("e", e), ("f", f)], :draft7).bundle())
    == "r#/allOf/0: this could mean either e or f#/definitions/e"
}

test "a document that writes 1.0 for 1 is a different document" {
  var started = bundler_of([("r", `{}`), ("c", `{"const":1}`)])
  expect refusal_of(() => started.supply(site + "c", tree(`{"const":1.0}`)))
    == "c: a different document was already supplied at this address"
}

test "a document that changes a schema called id is a different document" {
  integer = tree(`{"id":{"type":"integer"}}`)
  var started = bundler_of([("r", declaring(:draft4, `{"items":{"$ref":"c#/id"}}`))])
  started.supply(site + "c", integer)
  expect started.supply(site + "c", tree(`{"id":{"type":"string"}}`)) fails Refusal {
    at: Location { document: "https://x.test/c", pointer: "" },
    reason: :supplied_twice,
  }

  expect body_of(started.bundle()) == tree(`{"items":{"type":"integer"}}`)
  before = outcome_of(started)
  started.supply(site + "c", integer)
  expect outcome_of(started) == before
}

// No two of these mean the same under any name. The first is for a member that isn't there.
const different_values: List<Text> = [
  "",
  `null`,
  `true`,
  `1`,
  `"urn:one"`,
  `"urn:two"`,
  `[]`,
  `{}`,
  `{"type": "null"}`,
]

test "a change to any member, at any place, makes a different document" {
  dialect = each(Dialect.all)
  name = each("id", "$id", "$schema", "$anchor", "$ref", "definitions", "key")
  holder = each(
    `{@}`,
    `{"$ref": "urn:x", @}`,
    `{"not": {@}}`,
    `{"not": {"id": "urn:x", "$id": "urn:x", @}}`,
    `{"contentSchema": {"id": "urn:x", "$id": "urn:x", @}}`,
  )

  listed: List<Text> = if each(false, true) { ["contentSchema"] } else { [] }
  if holder.contains("\"{name}\"") { return }
  versions = different_values.map(value => {
    member = if value.is_empty() { "" } else { "\"{name}\": {value}, " }
    tree(holder.replace("@", member + `"title": "c"`))
  })

  for first in versions {
    var started = Bundler.new(site + "root", tree(`{}`), dialect, leave_out: listed)
    started.supply(site + "c", first)
    for second in versions {
      if second == first {
        expect started.supply(site + "c", second) succeeds
      } else {
        expect started.supply(site + "c", second) fails Refusal { reason: :supplied_twice, .. }
      }
    }
  }
}

test "an id that's ignored beside a $ref may still be spelled in any way" {
  var started = bundler_of([
    ("b", declaring(:draft7, `{"$ref": "a"}`)),
    ("c", declaring(:draft7, `{"$id": "b", "$ref": "a"}`)),
  ])
  spelled = tree(`{"$id": "ID", "$ref": "a"}`.replace("ID", each(spellings_of_b) + each("", "#")))
  expect started.supply(site + each("b", "c"), spelled) succeeds
}

// Returns all that a caller can see of the bundle, or else its refusal.
fn outcome_of(started: Bundler) -> Text {
  refusal_of(() => started.bundle(no_inlining)) else {
    bundle = started.bundle(no_inlining)
    "{bundle.schema.json()} from {bundle.origins}"
  }
}

const addresses: List<Text> = ["a", "b", "c", "d"]
const ids: List<Text> = ["a", "b", "c", "d", "same", "same", "same", "same"]

fn reference_to(uri: Str) -> Tree { json.from_members([("$ref", :text(uri))]) }

// Makes a root and a document for each address. Each has a definition, which may be a copy of
// another document.
fn random_documents(edit rng: Rng) -> Map<Text, Text> {
  var documents = Map<Text, Tree>(), order = copy addresses
  rng.shuffle(edit order)
  for address in order {
    var inner = tree("\{\"title\": \"{rng.below(2)}\"}")
    if rng.chance(0.3) and rng.choice(documents.keys()) is some(other) {
      inner = documents[other]
      if inner.get("$id") is none { _ = inner.put("$id", :text(other)) }
    } else if rng.chance(0.7) {
      _ = inner.put("$id", :text(ids[rng.below(ids.size)]))
    } else if rng.chance(0.5) {
      _ = inner.put("$id", :text("{ids[rng.below(ids.size)]}#e"))
    }

    var document = json.from_members([("not", reference_to("#/$defs/e"))])
    _ = document.put("$defs", json.from_members([("e", inner)]))
    if rng.chance(0.2) { _ = document.put("$id", :text(ids[rng.below(ids.size)])) }
    if rng.chance(0.3) {
      _ = document.put("if", reference_to(addresses[rng.below(addresses.size)]))
    }

    documents[address] = document
  }

  rng.shuffle(edit order)
  references = order[..2 + rng.below(3)].map(address => reference_to(address))
  documents["root"] = json.from_members([("allOf", :list(references))])
  Map.of_pairs(documents.map((address, document) => (copy address, document.json())))
}

// Lists the sources of the root, and then of the documents at these addresses.
fn in_order(order: [Text], documents: Map<Text, Text>) -> List<(Str, Str)> {
  from order, documents

  [("root", documents["root"][..])] + order.map(address => (address[..], documents[address][..]))
}

test "the same documents give the same bundle and map, or the same refusal, in any order" (
  seed: u64,
) {
  var rng = random.new(seed)
  for _ in 0..10 {
    documents = random_documents(edit rng)
    var order = addresses.filter(_ => rng.chance(0.9))
    expected = outcome_of(bundler_of(in_order(order, documents)))
    rng.shuffle(edit order)
    expect outcome_of(bundler_of(in_order(order, documents))) == expected
  }
}

// Answers one request at a time, until there are none or two documents turn out to claim one URI.
// Returns the addresses in the order that they were supplied.
fn random_answers(documents: Map<Text, Text>, edit rng: Rng) -> List<Text> {
  var order = List<Text>()
  loop {
    started = bundler_of(in_order(order, documents))
    requests = started.needs() catch Refusal { reason: :ambiguous(_, _), .. } { return order }
    request = rng.choice(requests) else return order
    order.push(request.address.trim_prefix(site))
  }
}

fn schema_unless_ambiguous(started: Bundler) -> Tree? {
  bundle = started.bundle(no_inlining) catch Refusal { reason: :ambiguous(_, _), .. } {
    return none
  }

  bundle.schema
}

test "two orders of answering give one bundle, unless their documents together are ambiguous" (
  seed: u64,
) {
  var rng = random.new(seed)
  for _ in 0..20 {
    documents = random_documents(edit rng)
    first = random_answers(documents, edit rng)
    second = random_answers(documents, edit rng)
    expected =
      schema_unless_ambiguous(bundler_of(in_order(first + second, documents))) else continue
    for order in [first, second] {
      expect bundler_of(in_order(order, documents)).bundle(no_inlining).schema == expected
    }
  }
}
