// Helpers for tests whose documents are all on one site.
import bundler { Bundler }
import json { Tree }

pub const site = "https://x.test/"

pub fn tree(source: Str) -> Tree { json.parse(source).tree() }

// Starts from the first document, and supplies the others in the order given.
pub fn bundler_of(documents: [(Str, Str)]) -> Bundler {
  var started = Bundler.new(site + documents[0].0, tree(documents[0].1))
  for (name, source) in documents[1..] { started.supply(site + name, tree(source)) }
  started
}
