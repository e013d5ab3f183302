import sim
import ./sites { bundler_of }

// Puts a large schema inside copies of `wrapper`, whose `@` is what it holds and `N` is its level.
fn wrapped(wrapper: Str, levels: Int) -> Text {
  var source = "\{\"title\": \"{"a".repeat(500_000)}\"}"
  for level in 0..levels {
    source = wrapper.replace("N", "{level}").replace("@", source)
  }

  source
}

fn bytes_to_bundle(source: Str) -> Int {
  sim.bytes_allocated(() => { _ = bundler_of([("a", source)]).bundle() })
}

test "a schema isn't stored again for each id above it" {
  with_ids = bytes_to_bundle(wrapped(`{"$id": "idN", "not": @}`, 40))
  expect with_ids < 2 * bytes_to_bundle(wrapped(`{"not": @}`, 40))
}
