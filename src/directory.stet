// Says which resources go by each URI, as an address or as an id.
//
// A resource that a URI *names* is where that URI's anchors are sought. Most also *claim* it, and
// so stand for the whole of it. One whose id is `t#a`, below the top of a document, doesn't claim
// `t`.
import ./address { Target }

// Resources are known by their numbers.
pub type Directory { entries: Map<Text, Entry> = Map() }

// The claimants are among the named. They're kept apart so that a pointer needn't go through all
// the anchors of its document.
data Entry { named: Set<Size> = Set(), claimants: Set<Size> = Set() }

pub fn Directory.new() -> Directory { Directory {} }

pub spec fn Directory.names(self, uri: Str, resource: Size) -> Bool {
  @entries.get(uri) is some(entry) and entry.named.has(resource)
}

pub spec fn Directory.claims(self, uri: Str, resource: Size) -> Bool {
  @entries.get(uri) is some(entry) and entry.claimants.has(resource)
}

pub spec fn Directory.has_all_of(self, earlier: Directory) -> Bool {
  every uri: Text {
    every resource: Size {
      (if earlier.names(uri, resource) { @names(uri, resource) })
        and if earlier.claims(uri, resource) { @claims(uri, resource) }
    }
  }
}

pub fn Directory.add(edit self, uri: Str, resource: Size, is_claim: Bool) {
  claim @has_all_of(old self)
  claim @names(uri, resource) and if is_claim { @claims(uri, resource) }

  edit entry = @entries.get_or_insert(uri, Entry {})
  entry.named.add(resource)
  if is_claim { entry.claimants.add(resource) }
}

// Returns the resources that a target could be in, or none if no resource goes by its URI.
pub fn Directory.candidates(self, target: Target) -> read Set<Size>? {
  from self

  entry = try @entries.get(target.address)
  if target.is_pointer() { entry.claimants } else { entry.named }
}
