// Schemas that are kept under an unknown keyword, as OpenAPI's components are. Validators disagree
// on whether an id counts there.
import bundler { Refusal }
import ./sites { bundler_of }

test "a reference isn't bundled as if an id under an unknown keyword weren't there" {
  started = bundler_of([
    ("root", `{"$ref": "api#/components/a"}`),
    ("api", `{"components": {"a": {"items": {"$id": "v2/", "items": {"$ref": "b"}}}}}`),
    ("b", `{"type": "string"}`),
    ("v2/b", `{"type": "null"}`),
  ])

  expect started.bundle() fails Refusal { .. }
}
