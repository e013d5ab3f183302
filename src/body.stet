// A schema as it's to be copied: translated, without its ids, anchors and definitions, and with a
// link in place of each reference. It borrows its names and data from its document.
import json { Tree }
import ./catalog { Catalog, Place }
import ./dialect { Role }
import ./meaning { is_alias, is_movable, place_of_item, place_of_member, leads_to }
import ./translation_spec { source_of }

// A `$ref` in a definition. `at` points to the schema that has it, and `target` is a definition's
// number. It's bare if that schema says nothing else.
pub data Link { at: Text, target: Size, is_bare: Bool, target_place: ProofOnly<Place> }

pub type Body =
  | verbatim(read Tree)
  | link(Link)  // A bare one stands for its whole schema, and any other for the value of `$ref`.
  | list(List<Body>)
  | object(List<Member>)

pub data Member { name: Str, body: Body }

pub spec fn Body.has(self, link: Link) -> Bool {
  match self {
    :verbatim(_) => false
    :link(own) => own == link
    :list(items) => any item in items { item.has(link) }
    :object(members) => any member in members { member.body.has(link) }
  }
}

// It gets smaller in each part of a body, which shows that a walk ends.
pub spec fn Body.weight(self) -> Int {
  claim result >= 1

  match self {
    :verbatim(_) | :link(_) => 1
    :list(items) => 1 + items.sum(item => item.weight())
    :object(members) => 1 + members.sum(member => member.body.weight())
  }
}

// Bytes of JSON with no whitespace, and levels of nesting. A definition is measured as if all that
// it refers to were inlined, and if each of those is near the largest budget, an Int won't do.
pub data Extent { size: i128, depth: Int }

// Measures a body as it's written with nothing inlined. `references` has one for each definition.
pub fn Body.extent(self, references: [Text]) -> Extent {
  match self {
    :verbatim(tree) => Extent { size: tree.json().size, depth: depth_of(tree) }
    :link(link) if link.is_bare => Extent { size: bare_size(references[link.target]), depth: 1 }
    :link(link) => Extent { size: json.quote(references[link.target]).size, depth: 0 }
    :list(items) => enclosing(items.map(item => item.extent(references)))
    :object(members) => enclosing(members.map(member => {
      value = member.body.extent(references)
      Extent { ..value, size: json.quote(member.name).size + ":".size + value.size }
    }))
  }
}

// Returns the size of a schema that's only this reference.
pub fn bare_size(reference: Str) -> Size { `{"$ref":}`.size + json.quote(reference).size }

// Adds the brackets around some parts, and the commas between them.
fn enclosing(parts: [Extent]) -> Extent {
  Extent {
    size: 2 + parts.sum(part => part.size) + max(parts.size - 1, 0),
    depth: 1 + (parts.max_by(part => part.depth)?.depth else 0),
  }
}

fn depth_of(tree: Tree) -> Int {
  match tree {
    :list(items) => 1 + (items.map(depth_of).max() else 0)
    :object(fields) => 1 + (fields.values.map(depth_of).max() else 0)
    else => 0
  }
}

// Whether a link leads where the `$ref` of this schema does, past any aliases.
pub spec fn Link.is_read_from(self, catalog: Catalog, place: Place, schema: Tree) -> Bool {
  leads_to(catalog, place, schema, @target_place)
}

// Whether a body says all that the value at a place does, and no more.
pub spec fn Body.is_read_from(
  self,
  catalog: Catalog,
  place: Place,
  role: Role,
  value: Tree,
) -> Bool {
  decreases (value.weight(), 1)

  match value {
    :list(items) if role is :schemas => self is :list(bodies)
      and bodies.size == items.size
      and every i, item in items {
        place_of_item(catalog, place, i) is some(inner)
          and bodies[i].is_read_from(catalog, inner, :schema, item)
      }
    :object(_) if role is :schema | :schemas | :named_schemas(_) => {
      if role is not :named_schemas(_) {
        if not is_movable(catalog, place, value) { return false }
        if is_alias(catalog.translation(place), value) {
          return self is :link(link) and link.is_bare and link.is_read_from(catalog, place, value)
        }
      }

      self is :object(members)
        and members.all_distinct(member => member.name)
        and (every member in members { member.is_read_from(catalog, place, role, value) })
        and every name: Text {
          source_of(catalog.translation(place), role, value, name) is none
            or any member in members { member.name == name }
        }
    }
    else => self is :verbatim(tree) and tree == value
  }
}

// `place` and `role` are those of the object.
pub spec fn Member.is_read_from(
  self,
  catalog: Catalog,
  place: Place,
  role: Role,
  object: Tree,
) -> Bool {
  decreases (object.weight(), 0)

  written = source_of(catalog.translation(place), role, object, @name) else return false
  match written.role {
    :reference =>
      @body is :link(link) and not link.is_bare and link.is_read_from(catalog, place, object)
    :other => @body is :verbatim(tree) and tree == written.value
    else => place_of_member(catalog, place, written.name) is some(inner)
      and @body.is_read_from(catalog, inner, written.role, written.value)
  }
}
