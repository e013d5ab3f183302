// Schemas that are kept under an unknown keyword, as OpenAPI's components are. Validators disagree
// on whether an id counts there.
import bundler { Bundler, Location, Refusal }
import json { Tree }
import ./sites { body_of, bundler_of, origin, site, tree }

test "a reference isn't bundled as if an id under an unknown keyword weren't there" {
  started = bundler_of([
    ("root", `{"$ref": "api#/components/a"}`),
    ("api", `{"components": {"a": {"items": {"$id": "v2/", "items": {"$ref": "b"}}}}}`),
    ("b", `{"type": "string"}`),
    ("v2/b", `{"type": "null"}`),
  ])

  expect started.bundle() fails Refusal { reason: :uncertain_id("v2/"), .. }
}

test "a reference is refused if two ids under an unknown keyword together would redirect it" {
  root = `{"$ref":"#/c/a","c":{"a":{"$id":"a/i","items":{"$id":"b/j","items":{"$ref":"../x"}}}}}`
  others = [("x", `{"const":1}`), ("a/x", `{"const":2}`)]
  expect bundler_of([("r", root)] + others).bundle() fails Refusal {
    at: Location { document: "https://x.test/r", pointer: "/c/a/items/items" },
    reason: :uncertain_id("b/j"),
  }

  absolute = root.replace("../x", "https://x.test/x")
  expect bundler_of([("r", absolute[..])] + others).bundle().schema.get("$defs")
    == tree(`{"a": {"items": {"items": {"const": 1}}}}`)
}

test "under an unknown keyword, a reference to the id above it asks for that document" {
  var started = bundler_of([("r", `{"not":{"$ref":"#/c"},"c":{"$id":"b","items":{"$ref":"b"}}}`)])
  expect started.needs().map(request => request.address) == [site + "b"]
  started.supply(site + "b", tree(`{"type":"null"}`))
  expect body_of(started.bundle())
    == tree(`{"not":{"items":{"type":"null"}},"c":{"$id":"b","items":{"$ref":"b"}}}`)
}

// The id goes at one of the numbers. `KEPT` is the keyword that the schema is kept under.
const api = `
  {"title": "api", "if": {"title": "outer"}, "then": {"title": "only outer"},
   "KEPT": {"a": {<0> "if": {}, "not": {<1> "if": {}, "not": {<2> "if": {}, "$ref": "TO"}}}}}
  `

fn bundled(keyword: Str, start: Str, id: Str, level: Int, reference: Str) -> Tree? {
  var source = api.replace("KEPT", keyword).replace("TO", reference)
  for other in 0..3 {
    source = source.replace("<{other}>", if other == level { "\"$id\": \"{id}\"," } else { "" })
  }

  root = "\{\"$ref\": \"api#/{keyword}/a{start}\"}"
  started = bundler_of([("root", root[..]), ("api", source[..]), ("b", `true`), ("v2/b", `false`)])
  bundle = started.bundle() catch Refusal(_) { return none }
  bundle.schema
}

test "a reference is refused just where it matters whether an id under an unknown keyword counts" {
  start = each("", "/not", "/not/not")
  id = each("#c", "c", "v2/c")
  level = each(0..3)
  reference = each("b", "/b", "#", "#/if", "#/then", "/api#/if")

  // Every validator counts an id under `$defs`, and an empty one changes nothing.
  if_counted = bundled("$defs", start, id, level, reference)
  if_ignored = bundled("$defs", start, "", level, reference)
  has_one_meaning = if_counted is none or if_counted == if_ignored

  without_id = bundled("components", start, "", level, reference)
  found = bundled("components", start, id, level, reference)
  expect without_id is not none and (found is not none) == has_one_meaning

  // `#` is the whole document, whose copy has the id in it as data.
  if has_one_meaning and reference != "#" { expect found == without_id }
}

const nested = `
  {"if": {"title": "outer"}, "then": {"title": "outer"}, "else": {"title": "only outer"},
   "KEPT": {"a": {"$id": "<0>", "if": {}, "not": {"$id": "<1>", "not":
    {"$id": "<2>", "then": {}, "not": {"$ref": "TO"}}}}}}
  `

// Says what the reference leads to, or returns none if it's refused.
fn meaning_of(address: Str, keyword: Str, ids: [Text], reference: Str) -> Text? {
  var source = nested.replace("KEPT", keyword).replace("TO", reference)
  for level, id in ids { source = source.replace("<{level}>", id) }

  started = Bundler.new("{site}{address}#/{keyword}/a", tree(source))
  requests = started.needs() catch Refusal { reason: :uncertain_id(_) | :no_target(_), .. } {
    return none
  }

  if requests.first() is some(request) { return request.address }
  origin(started.bundle(), "/not/not/not")
}

test "a reference is refused just if some of the ids under an unknown keyword would redirect it" {
  address = each("api", "v1/api")
  reference = each("b", "../b", "../../b", "%2E./b", "/b", "#/if", "#/then", "#/else")
  choices: List<Text> = ["", "#c", "api", "/api#c", "/c?d/e", "v2/c", "../c"]

  var if_counted = Map<List<Text>, Text?>()
  for first in choices {
    for second in choices {
      for third in choices {
        ids: List<Text> = [first, second, third]
        if_counted[ids] = meaning_of(address, "$defs", ids, reference)
      }
    }
  }

  if_ignored = meaning_of(address, "$defs", ["", "", ""], reference)
  expect if_ignored is not none
  for ids in if_counted.keys() {
    has_one_meaning = List
      .filled_by(8, subset => {
        if_counted[List.filled_by(3, i => if (subset >> i) % 2 == 1 { copy ids[i] } else { "" })]
      })
      .all(meaning => meaning is none or meaning == if_ignored)

    found = meaning_of(address, "components", ids, reference)
    expect (ids, found) == (ids, if has_one_meaning { if_ignored } else { none })
  }
}
