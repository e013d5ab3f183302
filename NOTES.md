# Notes

## Open questions about the spec
None.

## Rules that must always hold
1. Every reference in my bundle resolves inside it.
2. My bundle accepts and rejects just what the original documents did, each in the draft that it's read in, apart from the differences under Limits in README.md. If that can't be promised, I get a refusal that says where.
3. A recursive definition is never inlined, and inlining never goes over my budget.
4. No two definitions get the same name.
5. I'm asked only for documents that the root leads to, and only what it leads to is copied. A keyword that translation or my list leaves out leads nowhere.
6. The map takes each part of the bundle back to the place that it was copied from, which is really in its source, even if the part was renamed or moved.
7. The same documents give the same bundle, with the same names, or the same refusal, in any order. Two orders of answering my requests give the same schema, as JSON compares them, unless their documents, taken together, are refused because two different schemas claim one URI.
8. If each source is valid in its own draft, translation puts nothing in my bundle that its draft's meta-schema rejects.
9. No schema in my bundle has a keyword that I listed.

## Other rules
README.md gives the common rules. These are the rest.

### References and ids
- An alias is a schema that's only a `$ref` once it's translated and my list is applied, or a second name given by an id or an anchor. Aliases are followed, and don't appear in the bundle. A root that's an alias is replaced by its target, and a loop of aliases is refused.
- A reference into the middle of a schema gets its own copy of that part, and the original stays where it was.
- Addresses that differ in their escapes, as `%7Ea` and `~a` do, are different documents. The fragment `#/` points to the member with an empty name, and not to the top.
- A request names the first reference that was found to its document, and a bundle that lacks the document is refused there.
- Keywords of any of the five drafts are searched for references and ids in all of them, unless they're left out. So are the keywords beside a `$ref` in drafts 4 to 7, though an id beside a `$ref` doesn't count in those drafts.
- Ids and anchors don't count in a keyword that its own draft ignores, if translation or my list leaves it out. So draft 7's `$anchor` names nothing in a 2020-12 bundle, and ids under a listed `contentSchema` count in 2020-12 but not in draft 7. They still count where their own draft reads them, as under an `additionalItems` beside no list of `items`, and under `$defs` and `definitions`, even beside a `$ref`. My list never makes an id count that otherwise wouldn't.
- A reference may point into data, or into a keyword that's left out, even one that I listed. That part is then copied as a schema.
- Ids and anchors in data don't count either. Some validators do count them, so a reference below ids that don't count is refused if any number of them could send it elsewhere. For `#`, that includes an id that repeats its parent's URI. A reference with a URI goes by that URI alone, so under such an id `b`, a reference to `b` asks for `b`.
- Below the top of a document, an id with a fragment that isn't empty, such as `t#a`, only stands for the anchors in `t`. A reference from outside it to `t`, or to a pointer in `t`, asks for `t`. If a different `t` is supplied, a reference to an anchor in `t` is refused as ambiguous. Inside that subschema, `t` and `#` mean the subschema.
- A subschema that repeats its parent's URI is a second claim to it, and `#` inside that subschema means the subschema.
- A document is refused if an id that counts in it isn't a URI, even if nothing reaches that id.
- The bundle keeps the root document's id, unless a fragment picked the root. A translated root's id loses its fragment, and goes if that was all of it. In drafts 4 to 7, a root's id beside a `$ref` goes on the bundle unchecked: it needn't be a URI, and no reference was resolved against it. Every other id and anchor is dropped.

### When two schemas are the same
- Copies of a schema with the same id, draft and contents are one definition. The map names the one in the root document, or else the first by address.
- Supplying the same document again does nothing. A different one at the same address is refused, and so is the same text in another draft.
- Copies may differ in the order of their members, in how they spell the URI of a schema, and in how they spell the `$schema` at the top or beside such an id. Anything else makes them different: `1.0` for `1`, a listed keyword, another URI in an id that's ignored beside a `$ref`, or a member named like an id or `$schema` that isn't a string.
- So copies can be refused as different over the spelling of an inner anchor's id, such as `#a` and `e#a`, or of an inner `$schema` with no id beside it.
- My list plays no part in this, with two exceptions. If it hides an `$anchor` that just one copy also has in its id's fragment, they answer to different names, and so differ. And if a listed keyword anywhere in a document holds an id that isn't a URI, that document's copies can be refused as different.

### Drafts
- The bundle always declares its draft, unless it's just `true` or `false`.
- A schema's ids and references are read in its own draft. Pointers in references and refusals, and the names of definitions, go by the sources as written.
- A reached schema that's newer than the bundle is refused at its own place, but a pointer may pass through it to an older one. A pointer is refused if it passes through another draft's `$schema` that stands among names, as directly under `properties`.
- Under draft 4's `exclusiveMinimum`, anything but `true` is left out, even a number, and `minimum` stays. The maximum works alike. In 2020-12, an `additionalItems` beside no list of `items` is left out.
- An ignored keyword's value is judged as it would be translated, if it holds schemas. Any value is allowed if only drafts later than the bundle's have the keyword.
- A `$dynamicRef` in a draft that doesn't have it is left out if the bundle's draft would follow it, or if it's listed. Otherwise it's refused. `$recursiveRef` works alike.
- `unevaluatedProperties` and `unevaluatedItems` see an older schema as it's translated. A 2019-09 `unevaluatedItems` is refused in a 2020-12 bundle if it would see a `contains`: beside it, or through `$ref`, `allOf`, `anyOf`, `oneOf`, `if`, or the `then` or `else` of an `if`.
- `$vocabulary` is copied like any annotation, so it can end up in a subschema, where the drafts say that it doesn't belong.

### My list of keywords to leave out
- Whether a listed keyword can affect a verdict goes by the keyword, and not by its value or its schema's place, so `"minLength": 0` is refused too. Where its own draft ignores it, or translation leaves it out anyway, it just goes.
- The list goes by a keyword's name both before translation and after. A list under draft 7's `items` is refused in a 2020-12 bundle if `items` or `prefixItems` is listed.
- The bundle's id just goes if it's listed, and a draft 4 root's does if either `id` or the bundle's `$id` is. The bundle's own `$schema` is refused at the root. So is its `$defs` or `definitions`, if a definition is left after inlining.

### Names and inlining
- A name that's taken from a file leaves off `.json`, `.yaml` or `.yml`, and a `.schema` before that.
- Numbered names go in the order of their schemas' ids, then pointers, then places in the documents. A document that only repeats a part of another doesn't count there, since it's only asked for in some orders. Names don't depend on the budget.
- When definitions take turns at the budget, those that others are built from come first, and then those whose references come first by pointer, as translated. The order of a schema's members plays no part. One that's passed over isn't tried again when a later one saves bytes.
