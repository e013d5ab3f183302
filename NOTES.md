# Notes

## Open questions about the spec
- **Which schemas?** The spec doesn't say. This takes JSON Schema, drafts 4, 6, 7, 2019-09 and 2020-12.
- **What's an alias?** Both readings are followed: a definition that's only a `$ref`, and a second name given by `$id` or an anchor.
- **Should dynamic references or mixed drafts be bundled?** Both are refused, because moving them into one document with one draft can change what they accept.

## Rules that must always hold
1. Every reference in my bundle resolves inside it.
2. My bundle accepts and rejects just what the original documents did. If that can't be promised, I get a refusal that says where.
3. A recursive definition is never inlined, and inlining never goes over my budget.
4. No two definitions get the same name, and the order in which I supply documents doesn't change any name.
5. I'm asked only for documents that the root leads to, and only what it leads to is copied.
6. The map takes each part of the bundle back to the place that it was copied from.
