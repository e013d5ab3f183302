# bundler
A JSON Schema that's spread over thirty documents is awkward to send to anyone. This package gathers
it into one self-contained schema, called the bundle. It copies only the definitions that the root
leads to, settles clashes between their names, inlines the small ones, and maps every part of the
bundle back to its source.

It takes drafts 4, 6, 7, 2019-09 and 2020-12, and translates schemas that are older than the bundle.
It can also leave out keywords that aren't meant for outsiders. It reads no files and calls no
servers: it tells you which documents it needs, and you supply them.

## Making a bundle
Add this folder to your project with `stet add DIR schemas/bundler`. This program then bundles an
order with the money that it refers to, and says where one value came from:

```stet
import json { Tree }
import schemas/bundler { Bundler }

// Yours would read a file or call a server. Any format that gives a Tree will do.
fn load(address: Str) -> Tree? {
  json.parse(match address {
    "https://example.com/order.json" => `{"properties": {"total": {"$ref": "money.json"}}}`
    "https://example.com/money.json" => `{"type": "integer", "$comment": "Cents", "x-team": "pay"}`
    else => return none
  }).tree()
}

fn main() {
  root = "https://example.com/order.json"
  first = load(root) else panic("there's no root")
  var gatherer = Bundler.new(root, first, leave_out: ["$comment", "x-*"])
  loop {
    // A request that can't be loaded may be for an id, which another document will bring.
    var supplied = 0
    for request in gatherer.needs() {
      document = load(request.address) else continue
      gatherer.supply(request.address, document)
      supplied += 1
    }

    if supplied == 0 { break }
  }

  // This fails if a document is still missing, and says what refers to it.
  bundle = gatherer.bundle()
  Console.print(bundle.schema.json())
  if bundle.origin_of("/properties/total/type") is some(origin) { Console.print("{origin}") }
}
```
```
{"$schema":"https://json-schema.org/draft/2020-12/schema","properties":{"total":{"type":"integer"}}}
https://example.com/money.json#/type
```

demo/main.stet does the same for a folder of files. Run it from this folder like this, with a third
argument such as `draft2020` if you want to name the bundle's draft:

    stet build demo/main.stet -o tmp/demo
    tmp/demo demo/schemas order.json

| Call | What it does |
|-|-|
| `Bundler.new(root, document, default_dialect, bundle_dialect, leave_out)` | Starts from the document at `root`, which is an absolute URI such as `file:///a/order.json`. A fragment picks one schema in the document. The last three arguments are optional, and are explained below. |
| `needs()` | Lists the documents to supply next, each with a place that refers to it. It searches from the root each time, so supply all that you can before you ask again. |
| `supply(uri, document, default_dialect)` | Adds a document, whether or not it was asked for. References can then name it by its address, or by an `$id` in it. The last argument is optional. |
| `bundle(budget)` | Returns the `schema` and its `origins`, which give the source of the root, each definition, each inlined copy and each renamed keyword, by JSON Pointer. The budget is optional. |
| `bundle.origin_of(pointer)` | Returns the document and pointer that a value in the bundle was copied from. |

Each of the first four can fail with a `Refusal`, which has a place and a reason, and prints as a
sentence. The package refuses broken references, and also what might change its meaning in a bundle,
such as `$dynamicRef`, `$recursiveRef`, a custom `$schema`, or a URI that two different schemas claim.

The sections below give the common rules, and NOTES.md has those for rare cases.

### Names
A definition is named after the last step of its pointer, or else after its file. When names clash,
the root document's definitions get the first pick. The others take on as much of their addresses as
tells them apart, as in `billing_Address` and `shipping_Address`, and are numbered as a last resort.

### Inlining
A definition replaces each `$ref` to it that has no other keywords beside it, if it isn't recursive
and it fits the `Budget`. Sizes are in bytes of JSON as it's written, with no whitespace.

| Field | Default | What it limits |
|-|-|-|
| `max_size` | 256 | The size of a definition that's inlined. `Budget { max_size: 0 }` turns inlining off. |
| `max_growth` | 4096 | How much larger the bundle may be than with no inlining. |
| `max_depth` | 100 | The levels of nesting that inlining may lead to. |

If the bundle that you'd get with no limit on growth is within `max_growth`, you get that bundle.
Otherwise the definitions take turns, and each is inlined if it fits in what's left. That choice
isn't always the best one.

### Drafts
A schema is in the draft of the nearest `$schema` at or above it. If there's none, it's in the
`default_dialect` that you passed with its document. If you passed none, the root document is in
`:draft2020`, and any other is in the root document's draft.

The bundle is in the root document's draft too, unless you pass `bundle_dialect`. A schema that's
newer than the bundle is refused, and one that's older is translated:

| From | Into | What changes |
|-|-|-|
| 4 | 6 or later | `"exclusiveMinimum": true` takes over the number of `minimum`. The maximum works alike. |
| 4 to 7 | 2019-09 or later | `dependencies` splits into `dependentRequired` and `dependentSchemas`. |
| Any | 2020-12 | A list under `items` becomes `prefixItems`, and its `additionalItems` becomes `items`. |
| Any | Any later one | A keyword that its own draft ignores is left out if the bundle's would let it affect a verdict or a reference, or wouldn't allow its value. Examples are `const` in draft 4, and `maxLength` beside a `$ref` in draft 7. |

### Leaving keywords out
`leave_out` lists keywords that the bundle mustn't have. An entry matches a keyword exactly, case
included, and one that ends in `*` matches every keyword that begins with the rest of it. A keyword
that matches goes, with its value, from every schema in the bundle, and what only it leads to is
neither asked for nor copied. The names of properties and definitions aren't keywords, so they stay.

You get the refusal `needed_keyword` if the list matches a keyword that can affect a verdict, such
as `type` or `$ref`, in a schema that's reached. You also get it if the list matches the bundle's own
`$schema` or `$defs`, so list `$comment`, and not `$*`.

### The order of documents
The same documents give the same bundle, or the same refusal, in any order. But an `$id` stands for
a document that you haven't supplied. If `a` has the id `b`, then once you supply `a`, `b` is no
longer needed, and a different schema at that address goes unnoticed. Supplying all that you can of
`needs()` before you ask again, as the example does, gives one outcome in every order.

## Limits
- **A schema that you don't trust needs limits of your own.** It can name any address, so limit what
  `load` will fetch, as the demo does. The budget only covers inlining, so limit its time and memory
  too, as `tasks.isolated` does.
- **Data is copied whole.** Data is any value that doesn't stand where one of the drafts has a
  schema, such as that of `const`, `enum`, `default`, `examples` or an unknown keyword. A `$ref` there
  isn't followed, and may lead nowhere in the bundle. A listed keyword there stays.
- **Outside references into the root's definitions may not carry over to the bundle.** A definition
  goes if it's inlined or isn't reached, and it can lose its name if the root has another copy of it.
  The name of one that's only a `$ref` can go to another schema.
- **A document can't be taken back.** One that `supply` accepts, and that `needs()` or `bundle()`
  refuses later, stays in the Bundler. To replace it, you have to start again.

Your validator's verdicts on a bundle can differ from those on its sources in these ways:
- A document with no `$schema` takes the root's draft, and not that of the document that refers to
  it. `http://json-schema.org/schema#` counts as no `$schema`. Pass `default_dialect` if you know
  better.
- Drafts and validators differ on whether `format` and the content keywords are checked, and on
  whether 1.0 is an integer. Nothing is translated or refused over those. If you list `format` or a
  content keyword, it goes, even though your validator may have checked it.
- A strict validator may count fewer ids than this package does. In draft 7 it ignores an id under
  `$defs`, so it can send a relative reference there to another document than the bundle does.

## What's proved
The compiler proves these for every input, on every call that returns. They speak of schemas, and
not of data.

The first three are claims on `Bundler.bundle`, in bundler.stet. Their terms are defined in
src/promise.stet, src/meaning.stet, src/translation_spec.stet and src/listing.stet, which don't share
the code's lists of keywords.

1. **Every reference in the bundle resolves inside it.** It points to the top or to a definition
   that's there. No anchor, dynamic reference or id below the top is left to send it elsewhere.
2. **The bundle is a faithful copy of the root.** Each schema in it has its source's keywords and
   data, apart from ids, anchors, `$schema`, definitions, what you listed and what translation
   changes. None comes from a newer draft. Each reference leads to a copy of what it led to before,
   or is replaced by that copy if it has no other keywords left.
3. **No schema in the bundle has a keyword that you listed.**
4. **Your list never takes away a keyword that can affect a verdict in its own draft.**
5. **A keyword that's copied takes effect in the bundle's draft just if it did in its own.** The
   exception is an invalid `dependencies` that isn't an object.
6. **Translation never leaves out a keyword over its value if only drafts later than the bundle's
   have it.**
7. **Inlining comes to an end,** even if definitions are recursive.
8. **What's chosen for inlining keeps to all three limits of the budget,** going by the sizes and
   depths that were measured.
9. **No two definitions get the same name, and the order in which they're found changes no name.**
10. **If two different schemas claim one address or id, a reference to it never just picks one,**
    whichever came first. The exception is a reference from inside one of them, which means that
    one. Only the documents that you've supplied count.
11. **A call of `supply` that fails changes nothing.**

## What's only tested
The proofs leave these jobs to the tests:
- **Giving the same verdicts.** The proofs go by a list of the keywords that take effect in each
  draft, and not by what a validator does. `format` and the content keywords aren't on that list.
- **Reading the sources.** The proofs trust the code that keeps the documents, finds their ids, says
  which ids claim a whole document, tells copies from different schemas, and says what a reference
  names and which draft that's in. They also trust the choice of the bundle's root, draft and id,
  and the code that says which values a draft allows, and so which ignored keywords are left out.
- **Accepting and refusing.** It's only tested that a valid schema is accepted, that nothing panics,
  and that a list is refused only as described. So are the refusals of a repeated anchor, of a
  reference that depends on ids in data, and of an `unevaluatedItems` that can't be translated.
- **The map, the measuring and the order.** It's only tested that the map is right, that sizes and
  depths are measured rightly, that you get the unlimited bundle if it fits, and that every order of
  supply finds the same definitions in the same places.

`stet test --scripts` runs the tests. Besides examples, they include these:
- Random documents are checked against the graphs that they were written from, for their references,
  requests, recursion, budget and map, and in any order of documents and of members. They cover all
  five drafts, alone and mixed, every keyword that holds a subschema, and every way to refer to one.
  A list has to give what deleting its keywords from them would, or a refusal if one takes effect.
- Random documents whose ids collide are supplied in different orders. Other tests try each kind of
  id in each place, a change to each kind of member, and references below up to three ids in data.
- Python's jsonschema has to give the same verdicts for a bundle as for its sources, in all five
  drafts and for each translation, and has to find the bundle of valid sources valid. It can't judge
  an unevaluated keyword that looks into another draft, so only examples cover those. These tests are
  skipped where it isn't installed.
- Very large inputs are bundled and timed. 20,000 documents that are asked for together, 1,000 that
  are asked for one after another, 100,000 definitions and 10,000 levels of nesting each take under
  two seconds. The time grows with the square of that chain's length, and of the depth of nesting.
  Each keyword is compared with every entry of `leave_out`, so those definitions are also timed with
  100 entries.
