// Keeps the documents that have been supplied, and says what a reference in them leads to. No
// answer depends on the order in which they were added, except that the first is the root's.
import json { Tree }
import ./address { Target }
import ./dialect { Dialect }
import ./directory { Directory }
import ./identity { Identity }
import ./listing
import ./location { Location }
import ./pointer
import ./refusal { Refusal }
import ./resources { Resource }
import ./translation { Translation }

// A place in a resource, and not in one that's embedded in it. So each schema has just one Place,
// however a reference reaches it. `dialect` is the draft that the schema is written in.
pub data Place { resource: Size, pointer: Text = "", dialect: Dialect }

// `top` is the number of the resource at its top.
data Document { tree: Tree, top: Size }

pub type Catalog {
  // The bundle's draft.
  pub readonly dialect: Dialect,
  // The caller's list of keywords to leave out.
  pub readonly listed: List<Text>,
  // A resource's number is its position here.
  resources: Map<Identity, Resource> = Map(),
  documents: Map<Text, Document> = Map(),
  directory: Directory = Directory.new(),
  // Where the copies of each resource are.
  homes: Map<Size, List<Location>> = Map(),
}
  // Each resource is among those that its id names, however many others have that id.
  claim every number, key in @resources.keys() {
    @directory.names(key.id, number)
      and if @resources.value_at(number).claims_id { @directory.claims(key.id, number) }
  }

pub fn Catalog.new(dialect: Dialect, listed: [Text]) -> Catalog { Catalog { dialect, listed } }

// Adds a document, and returns the place of its top. A refusal changes nothing.
pub fn Catalog.add(edit self, address: Str, document: Tree, default_dialect: Dialect) -> Place {
  claim if fails { identical(self, old self) }
  claim @listed == old @listed and @dialect == old @dialect

  // A later document never takes a URI away from an earlier one.
  claim @directory.has_all_of(old @directory)
  claim if succeeds and not (old @documents).has(address) {
    @directory.names(address, result.resource) and @directory.claims(address, result.resource)
  }

  found = resources.find_all(address, document, default_dialect, @dialect, @listed)
  if @documents.get(address) is some(earlier) {
    if @known_top(found) == earlier.top { return @top_of(earlier.top) }
    fail Refusal { at: Location { document: address }, reason: :supplied_twice }
  }

  var numbers = List<Size>()
  for resource in take found {
    home = resource.home
    number = @register(resource.renumbered(numbers))
    @homes.get_or_insert(number, []).push(home)
    numbers.push(number)
  }

  top = numbers[numbers.size - 1]
  @documents[address] = Document { tree: document, top }
  @directory.add(address, top, is_claim: true)
  @top_of(top)
}

// Given a document's resources, returns the number of its top, if a copy of that is already here.
fn Catalog.known_top(self, take found: List<Resource>) -> Size? {
  var numbers = List<Size>()
  for resource in take found {
    numbers.push(try @resources.position(identity.of(resource.renumbered(numbers))))
  }

  numbers.last()
}

// Copies of one resource get one number. Otherwise the names would depend on whether the caller
// supplied a document before or after another one that embeds it.
fn Catalog.register(edit self, take resource: Resource) -> Size {
  claim @directory.has_all_of(old @directory)

  // One copy's claim counts, even if the copy that's kept makes none.
  claim if (old resource).claims_id { @directory.claims((old resource).id, result) }

  key = identity.of(resource)
  number = @resources.position(key) else @resources.size
  @directory.add(resource.id, number, resource.claims_id)
  if number < @resources.size {
    kept = @resources.value_at(number).home
    if resource.home < kept and not @is_root_document(kept.document) {
      @resources.value_at(number) = resource
    }

    return number
  }

  _ = @resources.put(key, resource)
  number
}

pub fn Catalog.is_root_document(self, address: Str) -> Bool { @documents.position(address) == 0 }

// Returns the first place that has a copy of each resource. A document that only repeats a part of
// another is passed over, since a caller who supplied that one first was never asked for it.
pub fn Catalog.first_homes(self) -> List<Location> {
  List.filled_by(@resources.size, number => {
    @homes[number].filter(home => not @is_repeat(home.document)).min()
      else panic("a repeat is a part of a document that isn't one")
  })
}

// Whether this address, or an anchor in it, would name the same schema if its document hadn't been
// supplied.
fn Catalog.is_repeat(self, address: Str) -> Bool {
  top = @documents[address].top
  @resources.value_at(top).id == address and @homes[top].size > 1
}

fn Catalog.resource(self, place: Place) -> read Resource {
  from self

  @resources.value_at(place.resource)
}

pub fn Catalog.top_of(self, resource: Size) -> Place {
  Place { resource, dialect: @resources.value_at(resource).dialect }
}

pub fn Catalog.translation(self, place: Place) -> Translation {
  from self

  Translation { own: place.dialect, into: @dialect, listed: @listed }
}

// Returns the URI that references at this place are relative to.
pub fn Catalog.base(self, place: Place) -> Str {
  from self

  @resource(place).id
}

pub fn Catalog.location(self, place: Place) -> Location {
  @resource(place).home.below(place.pointer)
}

pub fn Catalog.schema(self, place: Place) -> read Tree {
  from self

  home = @resource(place).home
  pointer.find(@documents[home.document].tree, home.pointer + place.pointer)
    else panic("a Place is made from a schema")
}

// Returns the place that `rest` points to from `parent`. No other schema may lie between them,
// since that could begin a resource or a draft.
pub fn Catalog.below(self, parent: Place, rest: Str) -> Place {
  at = parent.pointer + rest
  if @resource(parent).embedded.get(at) is some(resource) { return @top_of(resource) }
  own = @resource(parent).inner_dialects.get(at) else parent.dialect
  Place { resource: parent.resource, pointer: at, dialect: own }
}

// Returns the schema that a reference at `source` names, or none if its document is missing.
pub fn Catalog.find(self, source: Place, target: Target) -> Place? {
  claim if succeeds and result is some(place) {
    @schema(place) returns _ and @schema(place) is :object(_) | :bool(_)
  }

  top = try @find_resource(source, target)
  if @resource(top).other_dialect is some(uri) { fail @refusal(top, :other_dialect(uri)) }

  found = if target.is_pointer() {
    @follow_pointer(top, target.fragment)
  } else {
    @follow_anchor(source, top, target.fragment)
  }

  place = found else fail @refusal(source, :no_target("{target.address}#{target.fragment}"))
  if @schema(place) is not :object(_) | :bool(_) { fail @refusal(source, :not_a_schema) }
  @check_age(place)
  place
}

fn Catalog.find_resource(self, source: Place, target: Target) -> Place? {
  // It never picks between two resources that claim a URI, so it can't matter which came first.
  claim if succeeds and target.address != @base(source) {
    every resource: Size {
      (result?.resource == resource)
        == if target.is_pointer() {
          @directory.claims(target.address, resource)
        } else {
          @directory.names(target.address, resource)
        }
    }
  }

  // Files often share an id that was pasted into each, and `#/…` still means the file it's in.
  if target.address == @base(source) { return @top_of(source.resource) }
  candidates = try @directory.candidates(target)
  @only_one(source, candidates.map(resource => @top_of(resource)))
}

fn Catalog.only_one(self, source: Place, candidates: [Place]) -> Place? {
  if candidates.size <= 1 { return candidates.first() }
  locations = candidates.map(place => @location(place)).sorted()
  fail @refusal(source, :ambiguous(locations[0], locations[1]))
}

// It goes by way of the anchor's pointer, to check the dialect of each schema above it.
fn Catalog.follow_anchor(self, source: Place, top: Place, anchor: Str) -> Place? {
  anchored = (try @resource(top).anchors.get(anchor)).map(at => Place { ..top, pointer: at })
  @follow_pointer(top, (try @only_one(source, anchored)).pointer)
}

fn Catalog.follow_pointer(self, top: Place, path: Str) -> Place? {
  var place = copy top, value: read Tree = @schema(top)
  for step in pointer.steps(path) {
    value = try pointer.step_into(value, step)
    place = @below(place, pointer.child("", step))
    @check_declared(place, value)
  }

  place
}

// Refuses a schema that can't be put in the bundle's draft.
pub fn Catalog.check_dialect(self, place: Place, schema: Tree) {
  @check_declared(place, schema)
  @check_age(place)
}

// Refuses a `$schema` that isn't the draft that its place is read in, as a custom one never is.
fn Catalog.check_declared(self, place: Place, schema: Tree) {
  uri = dialect.declared_by(schema) else return
  if dialect.from_uri(uri) != place.dialect { fail @refusal(place, :other_dialect(uri)) }
}

fn Catalog.check_age(self, place: Place) {
  if @dialect.is_before(place.dialect) { fail @refusal(place, :newer_dialect(place.dialect)) }
}

// Refuses a keyword that the bundle needs, if the caller wants it left out.
pub fn Catalog.check_unlisted(self, place: Place, keyword: Str) {
  if listing.matches(@listed, keyword) { fail @refusal(place, :needed_keyword(keyword)) }
}

pub fn Catalog.refusal(self, place: Place, take reason: refusal.Reason) -> Refusal {
  Refusal { at: @location(place), reason }
}
