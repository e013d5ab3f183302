// Schemas that are kept under an unknown keyword, as OpenAPI's components are. Validators disagree
// on whether an id counts there.
import bundler { Location, Refusal }
import json { Tree }
import ./sites { bundler_of, tree }

test "a reference isn't bundled as if an id under an unknown keyword weren't there" {
  started = bundler_of([
    ("root", `{"$ref": "api#/components/a"}`),
    ("api", `{"components": {"a": {"items": {"$id": "v2/", "items": {"$ref": "b"}}}}}`),
    ("b", `{"type": "string"}`),
    ("v2/b", `{"type": "null"}`),
  ])

  expect started.bundle() fails Refusal { reason: :uncertain_id("v2/"), .. }
}

test "nor is it where two ids together would send it elsewhere" {
  root = `{"$ref":"#/c/a","c":{"a":{"$id":"a/i","items":{"$id":"b/j","items":{"$ref":"../x"}}}}}`
  others = [("x", `{"const":1}`), ("a/x", `{"const":2}`)]
  expect bundler_of([("r", root)] + others).bundle() fails Refusal {
    at: Location { document: "https://x.test/r", pointer: "/c/a/items/items" },
    reason: :uncertain_id("b/j"),
  }

  absolute = root.replace("../x", "https://x.test/x")
  expect bundler_of([("r", absolute[..])] + others).bundle().schema.get("$defs")
    == tree(`{"a": {"items": {"items": {"const": 1}}}}`)
}

// The id goes at one of the numbers. `KEPT` is the keyword that the schema is kept under.
const api = `
  {"title": "api", "if": {"title": "outer"}, "then": {"title": "only outer"},
   "KEPT": {"a": {<0> "if": {}, "not": {<1> "if": {}, "not": {<2> "if": {}, "$ref": "TO"}}}}}
  `

fn bundled(keyword: Str, start: Str, id: Str, level: Int, reference: Str) -> Tree? {
  var source = api.replace("KEPT", keyword).replace("TO", reference)
  for other in 0..3 {
    source = source.replace("<{other}>", if other == level { "\"$id\": \"{id}\"," } else { "" })
  }

  root = "\{\"$ref\": \"api#/{keyword}/a{start}\"}"
  started = bundler_of([("root", root[..]), ("api", source[..]), ("b", `true`), ("v2/b", `false`)])
  bundle = started.bundle() catch Refusal(_) { return none }
  bundle.schema
}

test "a reference is refused just where it matters whether such an id counts" {
  start = each("", "/not", "/not/not")
  id = each("#c", "c", "v2/c")
  level = each(0..3)
  reference = each("b", "/b", "#", "#/if", "#/then", "/api#/if")

  // Every validator counts an id under `$defs`, and an empty one changes nothing.
  if_counted = bundled("$defs", start, id, level, reference)
  if_ignored = bundled("$defs", start, "", level, reference)
  has_one_meaning = if_counted is none or if_counted == if_ignored

  without_id = bundled("components", start, "", level, reference)
  found = bundled("components", start, id, level, reference)
  expect without_id is not none and (found is not none) == has_one_meaning

  // `#` is the whole document, whose copy has the id in it as data.
  if has_one_meaning and reference != "#" { expect found == without_id }
}
