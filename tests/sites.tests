// Helpers for tests whose documents are all on one site.
import bundler { Bundle, Bundler, Dialect }
import json { Tree }

pub const site = "https://x.test/"

pub fn tree(source: Str) -> Tree { json.parse(source).tree() }

// Puts members in order of their names, so that `==` compares trees as JSON does.
pub fn sorted(take value: Tree) -> Tree {
  value.sort()
  value
}

// Starts from the first document, and supplies the others in the order given.
pub fn bundler_of(documents: [(Str, Str)]) -> Bundler {
  var started = Bundler.new(site + documents[0].0, tree(documents[0].1))
  for (name, source) in documents[1..] { started.supply(site + name, tree(source)) }
  started
}

// The same for a bundle in the draft `into`. Each document declares the draft that it comes with.
pub fn mixed(into: Dialect?, documents: [(Str, Dialect, Str)]) -> Bundler {
  trees = documents.map(((_, dialect, source)) => declaring(dialect, source))
  var started = Bundler.new(site + documents[0].0, trees[0], bundle_dialect: into)
  for i in 1..documents.size { started.supply(site + documents[i].0, trees[i]) }
  started
}

pub fn declaring(dialect: Dialect, source: Str) -> Tree {
  var schema = tree(source)
  _ = schema.put("$schema", :text(dialect.uri))
  schema
}

// Returns a bundle's schema without the `$schema` that every one has.
pub fn body_of(bundle: Bundle) -> Tree {
  var schema = copy bundle.schema
  _ = schema.remove("$schema")
  schema
}

pub fn origin(bundle: Bundle, at: Str) -> Text? {
  bundle.origin_of(at).map(location => "{location}".replace(site, ""))
}
