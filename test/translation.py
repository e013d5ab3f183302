#!/usr/bin/env python3
"""Checks translated bundles with Python's jsonschema. Each has to be valid in its draft, and give
the verdicts that its sources do in theirs. The sources use any keyword that their draft allows,
whether or not it means anything there."""
import functools
import itertools
import random

from support import Verdicts, import_or_skip, run_demo, uri_of, valid_bundle, validators_by_draft

jsonschema = import_or_skip("jsonschema")

DRAFTS = validators_by_draft()
PAIRS = list(itertools.combinations(DRAFTS, 2))
FILES = ["0", "1", "2"]
LEAVES = [
    {"type": ["object", "number"]}, {"const": 1}, {"required": ["a"]}, {"maxItems": 1},
    {"minimum": 1}, {"minimum": 1, "exclusiveMinimum": True}, {"exclusiveMaximum": 1},
    {"maximum": 1, "exclusiveMaximum": True}, {"maximum": 1, "exclusiveMaximum": False},
    {"minContains": 0}, {"maxContains": 1}, {"dependentRequired": {"a": ["const"]}},
]
KEYWORDS = """
    $anchor $comment $defs $dynamicAnchor $id $recursiveAnchor $vocabulary additionalItems
    additionalProperties allOf anyOf const contains contentEncoding contentMediaType contentSchema
    default definitions dependencies dependentRequired dependentSchemas deprecated description else
    enum examples exclusiveMaximum exclusiveMinimum format id if items maxContains maximum maxItems
    maxLength maxProperties minContains minimum minItems minLength minProperties multipleOf not
    oneOf pattern patternProperties prefixItems properties propertyNames readOnly required then
    title type unevaluatedItems unevaluatedProperties uniqueItems writeOnly""".split()
ODD_VALUES = [None, True, -1, 0, 1.5, "a", [], ["a"], ["a", "a"], [{}], {}, {"a": 1}, {"a": []},
              {"a": True}, {"type": "any"}, {"items": [{}]}]
rng = random.Random(1)
verdicts = Verdicts()


def is_allowed(draft, schema):
    return DRAFTS[draft](DRAFTS[draft].META_SCHEMA).is_valid(schema)


@functools.cache
def leaves_of(draft):
    return [leaf for leaf in LEAVES if is_allowed(draft, leaf)]


@functools.cache
def allows_anything(draft, keyword):
    if (draft, keyword) == ("draft7", "writeOnly"):
        return False  # Draft 7 has it, though jsonschema's copy of that draft's schema doesn't.
    return all(is_allowed(draft, {keyword: value}) for value in ODD_VALUES)


def random_schema(draft, targets, has_unevaluated, depth=2):
    schema = dict(rng.choice(leaves_of(draft))) if depth == 0 or rng.random() < 0.4 else {}
    if targets and rng.random() < 0.4:
        schema["$ref"] = rng.choice(targets)

    inner = lambda: random_schema(draft, targets, has_unevaluated, depth - 1)
    one = lambda keyword: lambda: {keyword: inner()}
    several = lambda keyword: lambda: {keyword: [inner(), inner()]}
    members = [
        *map(one, ["not", "items", "additionalItems", "contains", "propertyNames"]),
        *map(several, ["allOf", "anyOf", "oneOf", "prefixItems"]),
        lambda: {"if": inner(), "then": inner(), "else": inner()},
        lambda: {"properties": {"const": inner()}},
        lambda: {"dependencies": {"a": inner(), "const": ["a"]}},
        lambda: {"dependentSchemas": {"a": inner()}},
    ]
    if draft != "draft2020":
        members += [several("items"), lambda: {"items": [inner()], "additionalItems": inner()}]
    if has_unevaluated:
        members += [lambda: {"unevaluatedItems": False}, lambda: {"unevaluatedProperties": False}]
    for member in rng.sample(members, rng.randrange(1, 4) if depth else 0):
        schema.update(member())
    return schema


def random_instance(depth):
    kind = rng.randrange(3) if depth else 0
    if kind == 0:
        return rng.choice([0, 1, 2, "a"])
    if kind == 1:
        return [random_instance(depth - 1) for _ in range(rng.randrange(4))]
    return {key: random_instance(depth - 1) for key in ["a", "const"] if rng.random() < 0.6}


def bundle_of(sources, into):
    """`sources` has each file's draft and schema. Returns None if unevaluatedItems is refused."""
    documents = {file: {"$schema": uri_of(DRAFTS[draft]), **schema}
                 for file, (draft, schema) in sources.items()}
    run = run_demo(documents, FILES[0], into)
    if "would see the contains" in run.stderr:
        assert (sources[FILES[0]][0], into) == ("draft2019", "draft2020"), sources
        return None
    return valid_bundle(run, DRAFTS[into], sources)


def validator_of(sources):
    """jsonschema judges the keywords beside a target's $ref by the referrer's draft, so this
    follows references for it."""
    def follow(_validator, file, instance, _schema):
        return validators[file].iter_errors(instance)

    validators = {file: jsonschema.validators.extend(DRAFTS[draft], {"$ref": follow})(schema)
                  for file, (draft, schema) in sources.items()}
    return validators[FILES[0]]


def compare(drafts, into):
    # jsonschema's unevaluated keywords can't look into another draft, or past `follow`.
    has_unevaluated = len(set(drafts)) == 1
    sources = {}
    for i, draft in enumerate(drafts):
        targets = [] if has_unevaluated and draft == "draft2019" else FILES[i + 1:]
        sources[FILES[i]] = (draft, random_schema(draft, targets, has_unevaluated))

    bundle = bundle_of(sources, into)
    if bundle is None:
        return
    instances = [random_instance(2) for _ in range(30)]
    verdicts.compare(validator_of(sources), DRAFTS[into](bundle), instances, sources)


for own, into in PAIRS * 40:
    compare([own] * 3, into)
    others = [older for older, newer in PAIRS if newer == into]
    compare(rng.sample([own, into, rng.choice(others)], 3), into)

verdicts.check_mix(4000)

# Each keyword gets each odd value: alone, beside a $ref, and inside a keyword that's ignored.
odd = []
for keyword, value in itertools.product(KEYWORDS, ODD_VALUES):
    member = {keyword: value}
    odd += [member, {"$ref": "/1", **member}, {"contentSchema": member},
            {"$ref": "/1", "contains": member}]
for own, pairs in itertools.groupby(PAIRS, lambda pair: pair[0]):
    root = {"allOf": [schema for schema in odd if is_allowed(own, schema)]}
    for _, into in pairs:
        bundle = bundle_of({"0": (own, root), "1": (own, {})}, into)

        # A keyword that only later drafts have is kept, whatever its value. Anchors never are.
        drafts = list(DRAFTS)[:list(DRAFTS).index(into) + 1]
        later = [keyword for keyword in KEYWORDS
                 if keyword not in ["$defs", "const"] and not keyword.lower().endswith("anchor")
                 and all(allows_anything(draft, keyword) for draft in drafts)]
        for source, copy in zip(root["allOf"], bundle["allOf"], strict=True):
            assert all(keyword in copy for keyword in later if keyword in source), (into, source)
