// Helpers for tests whose documents are all on one site.
import bundler { Bundle, Bundler, Dialect, Refusal }
import json { Tree }

pub const site = "https://x.test/"

pub fn tree(source: Str) -> Tree {
  json.parse(source).tree() catch e { panic("a test's source is JSON: {e}") }
}

// Puts members in order of their names, so that `==` compares trees as JSON does.
pub fn sorted(take value: Tree) -> Tree {
  value.sort()
  value
}

// Starts from the first document, and supplies the others in the order given. `own` is the root's
// draft if it declares none, and `into` is the bundle's.
pub fn bundler_of(
  documents: [(Str, Str)],
  own: Dialect = :draft2020,
  into: Dialect? = none,
  leave_out: [Text] = [],
) -> Bundler {
  var started = Bundler.new(site + documents[0].0, tree(documents[0].1), own, into, leave_out)
  for (name, source) in documents[1..] { started.supply(site + name, tree(source)) }
  started
}

// Adds a `$schema` to a schema's source.
pub fn declaring(dialect: Dialect, source: Str) -> Text {
  var schema = tree(source)
  _ = schema.put("$schema", :text(dialect.uri))
  schema.json()
}

// Returns a bundle's schema without the `$schema` that every one has.
pub fn body_of(bundle: Bundle) -> Tree {
  var schema = copy bundle.schema
  _ = schema.remove("$schema")
  schema
}

pub fn origin(bundle: Bundle, at: Str) -> Text? {
  bundle.origin_of(at).map(location => "{location}".replace(site, ""))
}

// Returns the sentence that a call is refused with, or none if it succeeds.
pub fn refusal_of<T>(call: fn() -> T fails Refusal) -> Text? {
  _ = call() catch refusal { return "{refusal}".replace(site, "") }
  none
}
