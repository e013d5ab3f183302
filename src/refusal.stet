import ./dialect { Dialect }
import ./location { Location }

// Says why a bundle can't be made, and where the cause is.
pub data Refusal { at: Location, reason: Reason }

pub type Reason =
  | bad_address                    // A document's address is relative, or has a fragment.
  | supplied_twice                 // Another document was already supplied at this address.
  | missing_document(Text)         // The bundle was asked for while this document was still needed.
  | bad_uri(Text)                  // A `$ref` or an id isn't a URI.
  | no_target(Text)                // A document lacks the pointer or anchor that a reference names.
  | ambiguous(Location, Location)  // Two different schemas have the name that a reference uses.
  | uncertain_id(Text)             // A reference depends on this id, under an unknown keyword.
  | not_a_schema                   // A reference leads to neither an object nor a boolean.
  | misplaced_reference            // A `$ref` stands among the names of properties.
  | alias_loop                     // Aliases lead back to each other, and never to a schema.
  | dynamic_reference              // A schema has a `$dynamicRef` or a `$recursiveRef`.
  | unknown_dialect(Text)          // The root's `$schema` isn't one of the five drafts.
  | other_dialect(Text)            // This `$schema` can't be translated into the bundle's.
  | newer_dialect(Dialect)         // A schema is in this draft, which is newer than the bundle's.
  | sees_contains(Location)        // Once translated, `unevaluatedItems` would see this `contains`.
  | needed_keyword(Text)           // This keyword is listed, and the bundle can't do without it.

pub Refusal is Shown {
  fn text(self) -> Text {
    why = match @reason {
      :bad_address => "an address must be an absolute URI with no fragment, like file:///a/b.json"
      :supplied_twice => "a different document was already supplied at this address"
      :missing_document(address) => "this needs {address}, which hasn't been supplied"
      :bad_uri(written) => "{written} isn't a valid URI"
      :no_target(reference) => "there's nothing at {reference}"
      :ambiguous(first, second) => "this could mean either {first} or {second}"
      :uncertain_id(id) => "this depends on the id {id}, which is under an unknown keyword"
      :not_a_schema => "this reference leads to something that isn't a schema"
      :misplaced_reference => "a $ref can only stand where a schema does"
      :alias_loop => "this alias leads back to itself, and never to a schema"
      :dynamic_reference => "a dynamic reference might mean something else in a bundle"
      :unknown_dialect(uri) => "{uri} isn't draft 4, 6, 7, 2019-09 or 2020-12 of JSON Schema"
      :other_dialect(uri) => "a bundle has one dialect, and this schema is in another, {uri}"
      :newer_dialect(draft) => "this schema's draft, {draft.uri}, is newer than the bundle's"
      :sees_contains(other) => "in 2020-12, this unevaluatedItems would see the contains at {other}"
      :needed_keyword(keyword) => "leaving out {keyword} could change what the bundle accepts"
    }

    "{@at}: {why}"
  }
}
