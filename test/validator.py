#!/usr/bin/env python3
"""Checks that someone else's validator, Python's jsonschema, gives the same verdicts for a bundle
as for the documents that it was made from. The bundles come from the demo."""
import itertools
import json
import posixpath
import random

from support import Verdicts, import_or_skip, run_demo, uri_of, valid_bundle, validators_by_draft

jsonschema = import_or_skip("jsonschema")
referencing = import_or_skip("referencing")
specification_with = import_or_skip("referencing.jsonschema").specification_with

DRAFTS = list(validators_by_draft().values())
FILES = ["root.json", "v1/a.json", "v2/a.json"]
NAMES = {"A": "A", "B": "B", "c/d e": "c~1d%20e"}
PLACES = [(file, name) for file in FILES for name in [None, *NAMES]]
LEAVES = [{}, {"type": "object"}, {"type": "array"}, {"minimum": 1}, {"required": ["a"]},
          {"maxItems": 1}, {"enum": [0, {"$ref": "data"}]}]
rng = random.Random(1)
verdicts = Verdicts()


def has_id(place):
    """One file's top and a definition in each file have an id, and the other places an anchor.
    None has both, since jsonschema misreads an older draft's "id": "uri#anchor"."""
    return place in (1, 4, 6, 11)


def random_reference(source, target):
    """The demo can't load a file by an id, so those are only used once their file is loaded."""
    (file, own_name), (other, name) = PLACES[source], PLACES[target]
    if has_id(target) and other in (file, FILES[0]) and rng.random() < 0.5:
        return f"/ids/{target}"

    if other == file and not (own_name and has_id(source)):
        path = ""
    elif has_id(source) or has_id(PLACES.index((file, None))):
        path = f"/{other}"
    else:
        path = posixpath.relpath(other, posixpath.dirname(file) or ".")
    if not has_id(target) and rng.random() < 0.3:
        return f"{path}#n{target}"
    return f"{path}#/definitions/{NAMES[name]}" if name else f"{path}#"


def named(draft, place, schema):
    uri = f"file:///ids/{place}" if has_id(place) else None
    if draft in DRAFTS[:3]:
        # These drafts ignore an id beside a $ref.
        body = {"allOf": [schema]} if "$ref" in schema else schema
        return {"id" if draft is DRAFTS[0] else "$id": uri or f"#n{place}", **body}
    anchor = rng.choice(["$anchor", "$dynamicAnchor"]) if draft is DRAFTS[-1] else "$anchor"
    return {"$id": uri, **schema} if uri else {anchor: f"n{place}", **schema}


def pointer_to(source, target):
    (file, _), (other, name) = PLACES[source], PLACES[target]
    path = "" if other == file else posixpath.relpath(other, posixpath.dirname(file) or ".")
    return f"{path}#/definitions/{NAMES[name]}" if name else f"{path}#"


def random_schema(draft, place, depth, has_names=False, has_descended=False):
    """A reference only goes back once it's inside the instance, or validating would never end."""
    targets = range(0 if has_descended else place + 1, len(PLACES))
    schema = {}
    if targets and rng.random() < 0.6:
        refer = random_reference if has_names else pointer_to
        schema["$ref"] = refer(place, rng.choice(targets))
        if rng.random() < 0.6:
            return schema
    schema.update(rng.choice(LEAVES))

    same = lambda: random_schema(draft, place, depth - 1, has_names, has_descended)
    inner = lambda: random_schema(draft, place, depth - 1, has_names, True)
    tuple_keyword = "prefixItems" if draft is DRAFTS[-1] else "items"
    keywords = {
        "allOf": lambda: [same()], "anyOf": lambda: [same(), same()],
        "oneOf": lambda: [same(), same()], "not": same, "if": same, "then": same, "else": same,
        "properties": lambda: {"a": inner(), "$ref": inner()},
        "patternProperties": lambda: {"^b": inner()},
        # jsonschema crashes on a list after a schema here, when it looks for an id or an anchor.
        "dependencies": lambda: {"a": same()} if has_names else {"a": same(), "b": ["a"]},
        "dependentSchemas": lambda: {"a": same()},
        "additionalProperties": inner, "unevaluatedProperties": inner, "propertyNames": inner,
        "items": inner, "additionalItems": inner, "unevaluatedItems": inner, "contains": inner,
    }
    for keyword in rng.sample(list(keywords), rng.randrange(3) if depth else 0):
        schema[keyword] = keywords[keyword]()
    if depth and rng.random() < 0.1:
        schema[tuple_keyword] = [inner()]
    return schema


def random_instance(depth):
    kind = rng.randrange(3) if depth else 0
    if kind == 0:
        return rng.choice([0, 2, "a", None, {"$ref": "data"}])
    if kind == 1:
        return [random_instance(depth - 1) for _ in range(rng.randrange(3))]
    return {key: random_instance(depth - 1) for key in ["a", "b", "$ref"] if rng.random() < 0.5}


def compare(draft, documents, instances):
    bundle = valid_bundle(run_demo(documents, "root.json"), draft, documents)
    specification = specification_with(uri_of(draft))
    registry = referencing.Registry().with_resources(
        (f"file:///{file}", specification.create_resource(document))
        for file, document in documents.items())
    before = draft({"$ref": "file:///root.json"}, registry=registry)
    after = draft(bundle, registry=referencing.Registry())
    judged = [instance for instance in instances if not is_misjudged(draft, bundle, instance)]
    verdicts.compare(before, after, judged, documents)


def is_misjudged(draft, bundle, instance):
    """In 2019-09, jsonschema takes the keywords of a subschema for the names of evaluated
    properties. So {"unevaluatedProperties": {"type": "null"}} wrongly accepts {"type": 1}."""
    return (draft is jsonschema.Draft201909Validator
            and "unevaluatedProperties" in json.dumps(bundle) and "$ref" in json.dumps(instance))


for has_names, draft in itertools.product([False, True], DRAFTS * 60):
    documents = {}
    for place, (file, name) in enumerate(PLACES):
        schema = random_schema(draft, place, 2, has_names)
        if has_names:
            schema = named(draft, place, schema)
        if name:
            documents[file]["definitions"][name] = schema
        else:
            documents[file] = {"$schema": uri_of(draft), **schema, "definitions": {}}
    compare(draft, documents, [random_instance(3) for _ in range(30)])

# The older drafts' own schemas are real documents, with ids, recursion and unused parts.
for draft in DRAFTS[:3]:
    root = {"$schema": uri_of(draft), "items": {"$ref": "meta.json"}}
    schemas = [random_schema(draft, 0, 2) for _ in range(50)]
    mistakes = [{"not": {"type": "nothing"}}, {"allOf": []}, {"maxItems": -1}]
    compare(draft, {"root.json": root, "meta.json": draft.META_SCHEMA},
            [[schema] for schema in schemas + mistakes])

verdicts.check_mix(2000)
