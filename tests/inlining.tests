import bundler { Budget, Bundler, Dialect }
import json { Tree }
import ./keywords { slots }
import ./sites { body_of, bundler_of, declaring, origin, tree }

const unlimited = Budget { max_size: 1 << 56, max_growth: 1 << 56 }

fn inlined(source: Str, budget: Budget = unlimited) -> Tree {
  body_of(bundler_of([("a", source)]).bundle(budget))
}

// Makes a root that leads through `length` definitions, each of which refers `width` times to the
// next.
fn chain(length: Int, width: Int) -> Text {
  definitions = List.filled_by(length, i => {
    next = List.filled(width, `{"$ref": "#/$defs/d` + "{i + 1}" + `"}`).join(",")
    "\"d{i}\": \{\"allOf\": [{next}]}"
  })

  `{"$ref": "#/$defs/d0", "$defs": {` + "{definitions.join(",")}, \"d{length}\": true}}"
}

test "small definitions are inlined, and can still be traced" {
  bundle = bundler_of([
    ("a", `{"if": {"$ref": "b"}, "then": {"$ref": "b"}}`),
    (
      "b",
      `{"$id": "b", "items": {"$ref": "#c"}, "$defs": {"c": {"$anchor": "c", "type": "null"}}}`,
    ),
  ]).bundle()

  expect body_of(bundle)
    == tree(`{"if": {"items": {"type": "null"}}, "then": {"items": {"type": "null"}}}`)
  expect origin(bundle, "/then/items/type") == "b#/$defs/c/type"
  expect origin(bundle, "/if") == "b"
}

test "a reference with keywords beside it stays a reference" {
  expect inlined(
    `{"if": {"$ref": "#/$defs/b", "title": "c"}, "then": {"$ref": "#/$defs/b"}, "$defs": {"b": {}}}`
  ) == tree(`{"if": {"$ref": "#/$defs/b", "title": "c"}, "then": {}, "$defs": {"b": {}}}`)
}

test "recursive definitions stay, and those above and below them are inlined" {
  source = `
    {"not": {"$ref": "#/$defs/above"}, "$defs": {"above": {"if": {"$ref": "#/$defs/b"}},
     "b": {"items": {"$ref": "#/$defs/c"}},
     "c": {"items": {"$ref": "#/$defs/b"}, "not": {"$ref": "#/$defs/below"}}, "below": false}}
    `
  expect inlined(source) == tree(`
    {"not": {"if": {"$ref": "#/$defs/b"}},
     "$defs": {"b": {"items": {"$ref": "#/$defs/c"}}, "c": {"items": {"$ref": "#/$defs/b"}, "not": false}}}
    `)
}

test "a definition of exactly the largest size is inlined" {
  source = `{"not": {"$ref": "#/$defs/b"}, "$defs": {"b": {"type": "null"}}}`
  expect inlined(source, Budget { max_size: 15 }) == tree(`{"not": {"type": "null"}}`)
  expect inlined(source, Budget { max_size: 14 }) == tree(source)
}

test "any definition is measured to the byte and to the level" (sample: json.Sample, slot: u8) {
  to_c = `"$ref": "#/$defs/c"`
  c = "\"c\": \{\"not\": \{{to_c}}}"
  inner = "\{{to_c}, \"if\": \{{to_c}}, " + `"anyOf": [], "a\"é": ` + "{sample.tree().json()}}"
  b = tree("\{{slots[Int(slot) % slots.size].1.replace("@", inner)}}").json()
  source = `{"not": {"$ref": "#/$defs/b"}, "$defs": {"b": ` + "{b}, {c}}}"
  expected = tree("\{\"not\": {b}, \"$defs\": \{{c}}}")

  var depth = 1
  while not expected.is_within(1 << 30, depth) { depth += 1 }
  exact = Budget { max_size: b.size, max_depth: depth }
  expect inlined(source, exact) == expected
  expect inlined(source, Budget { ..exact, max_size: b.size - 1 }) == tree(source)
  expect inlined(source, Budget { ..exact, max_depth: depth - 1 }) == tree(source)
}

test "growth of exactly the budget is allowed" {
  source = `
    {"if": {"$ref": "#/$defs/b"}, "then": {"$ref": "#/$defs/b"}, "else": {"$ref": "#/$defs/c"},
     "$defs": {"b": {"title": "a title that is a good deal longer than a reference to it"}, "c": {"not": {"$ref": "#/$defs/c"}}}}
    `
  growth = inlined(source).json().size - tree(source).json().size
  expect growth > 0
  expect inlined(source, Budget { max_growth: growth }) == inlined(source)
  expect inlined(source, Budget { max_growth: growth - 1 }) == tree(source)
}

// Makes a root whose first properties refer to x, and whose last refers to y.
fn x_then_y(names: [Str], last: Str = "z") -> Bundler {
  to_x = names.map(name => "\"{name}\":" + `{"$ref":"x"}`).join(",")
  root = `{"properties":{` + "{to_x},\"{last}\":" + `{"$ref":"y"}}}`
  bundler_of([
    ("r", root[..]),
    ("x", `{"type":"string","format":"date-time"}`),
    ("y", `{"type":"null"}`),
  ])
}

test "what one definition saves can pay for another, whichever comes first" {
  started = x_then_y(["b", "c", "d"], each("a", "z"))
  expect started.bundle(Budget { max_size: 0 }).schema.json().size == 246
  schema = started.bundle(Budget { max_growth: 0 }).schema
  expect schema.json().size == 222 and schema.get("$defs") is none
}

test "the bytes of $defs itself can pay for inlining, if it goes" {
  started = x_then_y(["b", "c", "d", "e", "f"])
  expect started.bundle(Budget { max_size: 0 }).schema.json().size == 296

  both = started.bundle(Budget { max_growth: 12 }).schema
  expect both.json().size == 308 and both.get("$defs") is none

  only_y = started.bundle(Budget { max_growth: 11 }).schema
  expect only_y.json().size == 271
  expect only_y.get("$defs") == tree(`{"x":{"type":"string","format":"date-time"}}`)
}

test "what's saved when $defs or definitions goes is counted to the byte" {
  root = `{"allOf": [{"$ref": "x"}, {"$ref": "x"}]}`
  dialect = each(Dialect.all)
  x = "\{\"title\": \"{"a".repeat(100)}\"}"
  started = bundler_of([("r", declaring(dialect, root)), ("x", declaring(dialect, x))])
  plain = started.bundle(Budget { max_size: 0 }).schema
  whole = started.bundle(unlimited).schema
  growth = whole.json().size - plain.json().size
  expect started.bundle(Budget { max_growth: growth }).schema == whole
  expect started.bundle(Budget { max_growth: growth - 1 }).schema == plain
}

test "definitions that double at every step stay within the budget" {
  source = chain(80, 2)
  plain = inlined(source, Budget { max_size: 0 }).json().size
  expect inlined(source, Budget { ..unlimited, max_growth: 10_000 }).json().size <= plain + 10_000
}

test "definitions that would be too large for any number to measure stay within the budget" {
  source = chain(each(7, 8, 20), each(300, 1000))
  plain = inlined(source, Budget { max_size: 0 }).json().size
  expect inlined(source, Budget { ..unlimited, max_growth: 10_000 }).json().size <= plain + 10_000
}

test "a long chain isn't nested deeper than json.parse reads" {
  schema = inlined(chain(500, 1))
  expect tree(schema.json()) == schema
  expect not schema.is_within(1 << 20, 90)
}
