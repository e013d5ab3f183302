# Notes

## Open questions about the spec
- **Which schemas?** The spec doesn't say. This takes JSON Schema, drafts 4, 6, 7, 2019-09 and 2020-12.
- **What's an alias?** Both readings are followed: a definition that's only a `$ref`, and a second name given by `$id` or an anchor.
- **Should dynamic references or mixed drafts be bundled?** Both are refused, because moving them into one document with one draft can change what they accept.
- **Should an id stand for a document that hasn't been supplied?** It does, since an id such as `urn:a` can't be fetched. So if `a` has the id `b`, supplying `a` ends the request for `b`, and a different schema at the address `b` is never seen. Supplying all that can be loaded of `needs()` before asking again makes the outcome the same in every order, but `b` is still never asked for if the first reference to it turns up after `a` has come. The alternative is to ask for every address, and let the caller answer that there's no such document.
- **Should a draft's own keywords be the only ones that count?** Those of all five drafts count in each, as do the keywords beside a `$ref` in drafts 4 to 7, since many validators read them. A strict validator doesn't. In draft 7 it ignores an id under `$defs`, so it can send a relative reference there to another document than the bundle does. It also accepts a `$dynamicRef`, or a broken reference beside a `$ref`, which are refused here. Being strict would break the bundles of people who rely on lenient validators.
- **Is a `$ref` under an unknown keyword a reference?** It's copied as data, so `"x-extra": {"$ref": "b.json"}` still points outside the bundle for a tool that follows it. The alternative is to let the caller name more keywords that hold schemas.
- **Should there be a limit on what a hostile schema can cost?** There's none, and the budget only covers inlining. References to each of 1,000 nested levels turn 47 KB into a bundle of 1.3 GB, since each level gets its own copy and a long name. Pointing into the copy that's already there would avoid that, but would change names. Time also grows with the square of an id's length, and two of 80 KB take 2 seconds.

## Rules that must always hold
1. Every reference in my bundle resolves inside it.
2. My bundle accepts and rejects just what the original documents did. If that can't be promised, I get a refusal that says where.
3. A recursive definition is never inlined, and inlining never goes over my budget.
4. No two definitions get the same name, and the order in which I supply documents doesn't change any name.
5. I'm asked only for documents that the root leads to, and only what it leads to is copied.
6. The map takes each part of the bundle back to the place that it was copied from.
7. The same documents give the same bundle or the same refusal, in any order. Two orders of answering my requests give the same schema, as JSON compares them, unless their documents, taken together, are refused because two different schemas claim one URI.

## Other rules
- A document that declares no `$schema` is read in the root's draft. The bundle always declares its draft, unless it's just `true` or `false`.
- The bundle keeps the root document's `$id`, unless a fragment picked the root. Every other id and anchor is dropped.
- Aliases don't appear in the bundle. A root that's an alias is replaced by its target, and a loop of aliases is refused.
- A `$ref` inside `const`, `enum`, `default`, `examples` or an unknown keyword is data, and is copied as it is. A reference may still point into such a value, and then that part is copied as a schema, but ids and anchors in it don't count. Some validators do count them, so a reference there is refused if an id above it could send it elsewhere.
- Keywords of any of the five drafts are searched for references in all of them. So are the keywords beside a `$ref` in drafts 4 to 7, where validators should ignore them. An id beside a `$ref` doesn't count in those drafts.
- A reference to the middle of a schema gets its own copy of that part, and the original stays where it was.
- Copies of a schema with the same id and contents are one definition. The map names the one in the root document, or else the first by address. Contents may differ in the order of members and in how they spell ids and `$schema`, but `1.0` isn't `1`.
- A subschema that repeats its parent's URI is a second claim to it, and `#` inside that subschema means the subschema.
- Addresses that differ in their escapes, as `%7Ea` and `~a` do, are different documents.
- Supplying the same document again does nothing, and a different one at the same address is refused. So is a document with an id that isn't a URI, even if nothing reaches it.
- Numbered names go in the order of their schemas' ids, then pointers, then places in the documents. A document that only repeats a part of another doesn't count there, since it's only asked for in some orders.
- Names don't depend on the budget. If the budget can't cover every definition, those that others are built from come first, and then those whose references come first by pointer. The order of a schema's members plays no part.
