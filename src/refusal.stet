import ./location { Location }

// Says why a bundle can't be made, and where the cause is.
pub data Refusal { at: Location, reason: Reason }

pub type Reason =
  | bad_address  // A document's address is relative, or has a fragment.
  | supplied_twice  // Another document was already supplied at this address.
  | bad_uri(Text)  // A `$ref` or an `$id` isn't a URI.
  | no_target(Text)  // The document that a reference names has no such pointer or anchor.
  | ambiguous(Location, Location)  // Two different schemas have the name that a reference uses.
  | not_a_schema  // A reference leads to something other than an object or a boolean.
  | other_dialect(Text)  // This `$schema` isn't the bundle's.

pub Refusal is Shown {
  fn text(self) -> Text {
    why = match @reason {
      :bad_address => "an address must be an absolute URI with no fragment, like file:///a/b.json"
      :supplied_twice => "a different document was already supplied at this address"
      :bad_uri(written) => "{written} isn't a valid URI"
      :no_target(reference) => "there's nothing at {reference}"
      :ambiguous(first, second) => "this could mean either {first} or {second}"
      :not_a_schema => "this reference leads to something that isn't a schema"
      :other_dialect(uri) => "a bundle has one dialect, and this schema is in another, {uri}"
    }

    "{@at}: {why}"
  }
}
