// Bundles inputs that are far larger than usual, each in a different way, and prints the times.
import bundler { Budget, Bundle, Bundler, Dialect }
import json { Tree }

const unlimited = Budget { max_size: 1 << 56, max_growth: 1 << 56, max_depth: 10_000 }

fn tree(source: Str) -> Tree {
  json.parse_with(source, json.Options { max_depth: 10_000 }).tree()
}

fn reference(to: Str) -> Text { json.object().put("$ref", to).finish() }

fn all_of(schemas: [Text]) -> Text { "\{\"allOf\": [{schemas.join(",")}]}" }

// Makes a document whose top is an alias for the first of `count` definitions.
fn with_definitions(count: Int, definition: fn(Int) -> Text) -> Tree {
  members = List.filled_by(count, i => "\"d{i}\": {definition(i)}").join(",")
  tree("\{\"$ref\": \"#/$defs/d0\", \"$defs\": \{{members}, \"d{count}\": true}}")
}

fn next_definition(i: Int) -> Text { reference("#/$defs/d{i + 1}") }

// The root is in 2020-12, and is an alias for this document, which is in 2019-09.
fn borrowed(file: Int, document: fn() -> Tree fails json.Error) -> Tree {
  if file == 0 { return tree(reference("1")) }
  var older = document()
  _ = older.put("$schema", :text(Dialect.draft2019.uri))
  older
}

// Supplies each document when it's asked for, and checks how many parts the bundle has.
fn run(
  title: Str,
  parts: Int,
  budget: Budget,
  document: fn(Int) -> Tree fails json.Error,
  leave_out: [Text] = [],
) {
  start = Clock.monotonic()
  var gatherer = Bundler.new("file:///0", document(0), leave_out: leave_out)
  loop {
    requests = gatherer.needs()
    if requests.is_empty() { break }
    for request in requests {
      number = request.address.trim_prefix("file:///").to_int() else panic("files are numbered")
      gatherer.supply(request.address, document(number))
    }
  }

  found = gatherer.bundle(budget).origins.size
  if found != parts { panic("{title}: expected {parts} parts, and found {found}") }
  Console.print("{title}: {(Clock.monotonic() - start).ms()} ms")
}

fn main() {
  run("30 documents of 1,000 definitions", 30_000, Budget {}, file => with_definitions(1000, i => {
    all_of([if i < 999 { next_definition(i) } else { reference("{(file + 1) % 30}") }])
  }))

  run("20,000 documents with one clashing name", 20_001, Budget {}, file => if file == 0 {
    tree(all_of(List.filled_by(20_000, i => reference("{i + 1}"))))
  } else {
    with_definitions(1, _ => `{"type": "null"}`)
  })

  run("1,000 documents, each asked for by the last", 1000, Budget {}, file => {
    tree(all_of([reference("{(file + 1) % 1000}")]))
  })

  run("100,000 aliases in a row", 1, Budget {}, _ => with_definitions(100_000, next_definition))

  run("100,000 definitions in a row", 100_001, Budget {}, _ => {
    with_definitions(100_000, i => all_of([next_definition(i)]))
  })

  run("6,000 definitions inlined as deep as JSON goes", 6001, unlimited, _ => {
    with_definitions(6000, i => all_of([next_definition(i)]))
  })

  run("a schema as deep as JSON goes", 1, Budget {}, _ => {
    tree(`{"not":`.repeat(9999) + reference("#") + "}".repeat(9999))
  })

  run("the same, with an id at every level", 1, Budget {}, _ => {
    levels = List.filled_by(9999, i => "\{\"$id\": \"id{i}\", \"not\":")
    tree(levels.join("") + `{"$id": "last"}` + "}".repeat(9999))
  })

  run("20,000 ids that are only anchors in one document", 20_002, Budget {}, file => if file == 0 {
    tree(
      all_of(
        List.filled_by(20_000, i => {
          "\{\"not\": {reference("1")}, \"if\": \{\"$id\": \"1#a{i}\"}}"
        }) + [reference("1")]
      )
    )
  } else {
    tree(`{"type": "null"}`)
  })

  run("an uncounted id at every level", 3, Budget {}, file => if file == 0 {
    levels = `{"$id": "a", "not":`.repeat(9998) + reference("../1") + "}".repeat(9998)
    tree(`{"$ref": "#/x-kept", "x-kept": ` + levels + "}")
  } else {
    tree(`{"type": "null"}`)
  })

  run("100,000 translated definitions in a row", 200_001, Budget {}, file => borrowed(file, () => {
    with_definitions(100_000, i => "\{\"items\": [{next_definition(i)}]}")
  }))

  run("100,000 unevaluatedItems on one array", 100_001, Budget {}, file => borrowed(file, () => {
    with_definitions(100_000, i => "\{\"unevaluatedItems\": false, \"if\": {next_definition(i)}}")
  }))

  run("a renamed keyword at every level", 5000, Budget {}, file => borrowed(file, () => {
    tree(`{"items":[`.repeat(4999) + "true" + "]}".repeat(4999))
  }))

  run("an unevaluatedItems above every level", 1, Budget {}, file => borrowed(file, () => {
    tree(`{"unevaluatedItems": false, "if":`.repeat(9999) + "true" + "}".repeat(9999))
  }))

  run("an ignored keyword above every level", 1, Budget {}, file => borrowed(file, () => {
    tree(`{"dependencies": {"a":` + `{"not":`.repeat(9997) + "true" + "}".repeat(9999))
  }))

  listed = List.filled_by(98, i => "unused{i}") + ["x-*", "dependencies"]
  run("100,000 definitions with a listed keyword", 100_001, Budget {}, _ => {
    with_definitions(100_000, i => "\{\"x-{i}\": 1, \"not\": {next_definition(i)}}")
  }, listed)

  run("a listed keyword above an id at every level", 1, Budget {}, _ => {
    levels = List.filled_by(9997, i => "\{\"$id\": \"id{i}\", \"not\":")
    tree(`{"dependencies": {"a":` + levels.join("") + "true" + "}".repeat(9999))
  }, listed)
}
