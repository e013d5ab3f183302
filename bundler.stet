// Gathers a JSON Schema that's spread over many documents into one self-contained schema.
//
// It reads nothing itself. A Bundler says which documents it needs, and the caller supplies them.

pub module

import json { Tree }
import ./src/address
import ./src/bundle
import ./src/catalog { Catalog, Place }
import ./src/dialect
import ./src/gather
import ./src/inlining
import ./src/listing
import ./src/location
import ./src/promise
import ./src/refusal
import ./src/translation { Translation }

pub type Depth = inlining.Depth

pub type Budget = inlining.Budget
pub type Bundle = bundle.Bundle
pub type Dialect = dialect.Dialect
pub type Location = location.Location
pub type Reason = refusal.Reason
pub type Refusal = refusal.Refusal
pub type Request = gather.Request

pub type Bundler { catalog: Catalog, root: Place, id: Text?, root_document_dialect: Dialect }
  claim if listing.is_listed(@catalog.listed, @catalog.dialect.id_keyword()) { @id is none }

// Starts from the schema at `root`, an absolute URI. `document` is the document at that address,
// and a fragment such as `#/$defs/Order` picks one schema in it. The document is in the draft that
// it declares, or else in `default_dialect`. So is the bundle, unless `bundle_dialect` is given.
// `leave_out` lists keywords that the bundle mustn't have. An entry that ends in `*` matches every
// keyword that begins with the rest of it. One that the bundle turns out to need is refused.
pub fn Bundler.new(
  root: Str,
  document: Tree,
  default_dialect: Dialect = :draft2020,
  bundle_dialect: Dialect? = none,
  leave_out: [Text] = [],
) -> Bundler fails Refusal {
  claim if succeeds { result.catalog.listed == leave_out }

  target = address.parse(root) else fail refuse(root, :bad_address)
  own = if dialect.declared_by(document) is some(uri) {
    dialect.from_uri(uri) else fail refuse(target.address, :unknown_dialect(uri))
  } else {
    default_dialect
  }

  var catalog = Catalog.new(bundle_dialect else own, leave_out)
  top = catalog.add(target.address, document, own)
  place = catalog.find(top, target) else panic("the root's document was just added")

  // A part of a document mustn't pass for the whole of it.
  id = if target.fragment.is_empty() {
    id_to_keep(document, catalog.translation(top))
  } else {
    none
  }

  Bundler { catalog, root: place, id, root_document_dialect: own }
}

// Returns the documents that are needed next, in order of their addresses. Supplying them may bring
// up more. It fails if it meets a schema that no further document could mend.
pub fn Bundler.needs(self) -> List<Request> fails Refusal {
  gather.gather(@catalog, @root).requests
}

// Adds the document at `uri`, whether or not it's been asked for. References can also name it by
// any id that it declares. If it declares no draft, it's in `default_dialect`, or else in the root
// document's. A refusal changes nothing.
pub fn Bundler.supply(edit self, uri: Str, document: Tree, default_dialect: Dialect? = none)
    fails Refusal {
  claim if fails { identical(self, old self) }
  claim @catalog.listed == old @catalog.listed

  target = address.parse(uri) else fail refuse(uri, :bad_address)
  if not target.fragment.is_empty() { fail refuse(uri, :bad_address) }
  _ = @catalog.add(target.address, document, default_dialect else @root_document_dialect)
}

// Makes the bundle. It fails as `needs` does, if any document is still needed, or if the bundle's
// own `$schema`, `$defs` or `definitions` is among the keywords to leave out.
pub fn Bundler.bundle(self, budget: Budget = Budget {}) -> Bundle fails Refusal {
  // Every reference in it resolves inside it.
  claim if succeeds { promise.is_self_contained(result.schema, @catalog.dialect) } by {
    promise.faithful_is_self_contained(result.schema, @catalog, @root)
  }

  // It says what the root does, and each reference in it leads to a copy of what it led to before.
  claim if succeeds { promise.is_faithful(result.schema, @catalog, @root) }

  // No schema in it has a keyword that the caller listed.
  claim if succeeds {
    promise.has_nothing_listed(result.schema, @catalog.dialect, @catalog.listed)
  } by {
    promise.faithful_is_unlisted(result.schema, @catalog, @root)
  }

  gathered = gather.gather(@catalog, @root)
  if gathered.requests.first() is some(request) {
    fail Refusal { at: request.wanted_by, reason: :missing_document(request.address) }
  }

  written = bundle.write(@catalog, gathered.definitions, @id, budget)

  // Without the first it could be read in another draft, and without the second its references
  // would dangle.
  for keyword in ["$schema", @catalog.dialect.definitions_keyword] {
    if written.schema.get(keyword) is not none { @catalog.check_unlisted(@root, keyword) }
  }

  written
}

fn id_to_keep(document: Tree, translation: Translation) -> Text? {
  drafts = [translation.own, translation.into]
  if drafts.any(draft => listing.matches(translation.listed, draft.id_keyword())) { return none }

  id = try document.get(translation.own.id_keyword())?.as_text()
  if not translation.is_needed() { return id }

  // Later drafts don't allow a fragment there.
  if address.is_local(id) { none } else { id.cut('#').0 }
}

fn refuse(document: Str, take reason: Reason) -> Refusal {
  Refusal { at: Location { document }, reason }
}
