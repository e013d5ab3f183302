import sim
import ./sites { bundler_of }

// Puts a large schema inside copies of `wrapper`, whose `@` is what it holds and `N` is its level.
fn wrapped(wrapper: Str, levels: Int) -> Text {
  var source = "\{\"title\": \"{"a".repeat(500_000)}\"}"
  for level in 0..levels {
    source = wrapper.replace("N", "{level}").replace("@", source)
  }

  source
}

fn bytes_to_bundle(source: Str) -> Int {
  sim.bytes_allocated(() => { _ = bundler_of([("a", source)]).bundle() })
}

test "a schema isn't stored again for each id above it" {
  with_ids = bytes_to_bundle(wrapped(`{"$id": "idN", "not": @}`, 40))
  expect with_ids < 2 * bytes_to_bundle(wrapped(`{"not": @}`, 40))
}

test "memory follows the size of a document, whatever its levels declare" {
  members = [
    each("", `"$id": "idN",`, `"$id": "same",`),
    each("", `"$anchor": "aN", "$schema": "https://json-schema.org/draft/2020-12/schema",`),
    each(`"not": @`, `"allOf": [@]`, `"$defs": {"b": @}, "not": {"$ref": "#/$defs/b"}`),
  ]

  wrapper = "\{{members.join("")}}"
  expect bytes_to_bundle(wrapped(wrapper, 40)) < 2 * bytes_to_bundle(wrapped(wrapper, 1))
}
