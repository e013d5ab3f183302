// Says when two resources are copies of one schema.
//
// Each resource is compared on its own. Those inside it are cut out, and its id and `$schema` are
// taken out of its text and compared by what they mean, since each can be spelled in many ways.
import json { Tree }
import ./address { Target }
import ./dialect { Dialect }
import ./pointer
import ./resources { Resource }

// Two resources with one identity mean the same, wherever they were found.
pub data Identity {
  id: Text,
  dialect: Dialect,
  other_dialect: Text?,
  // The anchors at its top, since one may have been written in its id.
  anchors: List<Text>,
  // The number of each resource that it embeds, by its pointer.
  embedded: List<(Text, Size)>,
  contents: Contents,
}

pub data Contents {
  // What's left of its schema, with the members in sorted order.
  json: Text = "",
  // The resources in it that the caller's list hides, by their pointers. The list mustn't make
  // copies differ, so these are compared like any others. They have no numbers to stand for them.
  hidden: List<(Text, Identity)> = [],
}

// The resources that it embeds have to be numbered so that copies share a number.
pub fn of(resource: Resource) -> Identity { with_contents(resource, resource.contents) }

fn with_contents(resource: Resource, take contents: Contents) -> Identity {
  Identity {
    id: resource.id,
    dialect: resource.dialect,
    other_dialect: resource.other_dialect,
    anchors: resource.anchors.keys().filter(anchor => resource.anchors[anchor].has("")),
    embedded: resource.embedded.map((at, number) => (copy at, number)).sorted(),
    contents,
  }
}

// Removes and returns a resource's schema. All that stays at its pointer is whether it claims its
// id, which makes a difference to the schema around it, but none to the resource itself.
pub fn cut_out(resource: Resource, edit around: Tree, at: Str) -> Tree {
  around.edit_at(pointer.steps(at), schema => replace(edit schema, :bool(resource.claims_id)))
    else panic("a resource is a part of what's around it")
}

// The resources that it embeds have to have been cut out of `schema`. `with_no_list` has its
// document's resources as they'd be found with no list, and may be empty if the list hides none.
pub fn contents_of(
  resource: Resource,
  take schema: Tree,
  with_no_list: Map<Text, Resource>,
) -> Contents {
  var hidden = List<(Text, Identity)>()
  if not with_no_list.is_empty() {
    for at, position in with_no_list[resource.home.pointer].embedded {
      if resource.embedded.has(at) { continue }

      // The list hides whatever this one embeds, too.
      inner = Resource { ..copy with_no_list.value_at(position), embedded: Map() }

      // allow(may-not-terminate): it only comes back here for a smaller part of the schema.
      contents = contents_of(inner, cut_out(inner, edit schema, at), with_no_list)
      hidden.push((at, with_contents(inner, contents)))
    }

    hidden.sort_by(each => each.0[..])
  }

  drop_spellings(resource, edit schema)
  schema.sort()
  Contents { json: schema.json(), hidden }
}

// Takes out the id and `$schema`, whose meanings are in the identity. Any other value under those
// names stays, since a reference may point into it.
fn drop_spellings(resource: Resource, edit schema: Tree) {
  if schema.get("$schema") is some(:text(_)) { _ = schema.remove("$schema") }

  keyword = resource.dialect.id_keyword()
  if resource.dialect.id_of(schema) is not none {
    _ = schema.remove(keyword)
    return
  }

  // An id beside a `$ref` isn't in the identity, but a root passes it on to the bundle. So it's
  // compared by the URI that it resolves to.
  written = schema.get(keyword)?.as_text() else return
  ignored = address.resolve(resource.id, written) else return
  if ignored == Target { address: resource.id, fragment: "" } {
    _ = schema.remove(keyword)
  } else {
    _ = schema.put(keyword, :text("{ignored.address}#{ignored.fragment}"))
  }
}
