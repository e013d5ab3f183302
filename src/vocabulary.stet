// The keywords of the five drafts: which drafts have each one, whether it can affect a verdict or a
// reference, and what its value has to look like from draft 6 on. Ids, `$schema` and definitions
// aren't here, since a bundle drops them in any case.
import json { Tree }
import ./dialect { Dialect }
import ./translation_spec

pub data Keyword { first: Dialect, last: Dialect = :draft2020, has_effect: Bool, shape: Shape }

pub type Shape = one(Kind) | list_of_schemas | one_or_more_schemas | object_of(Kind)

pub type Kind =
  | anything
  | boolean
  | text
  | number
  | positive
  | count
  | list
  | names  // A list of different strings.
  | types
  | schema
  | schema_or_names

pub fn find(name: Str) -> Keyword? {
  claim (result is not none) == translation_spec.is_keyword(name)
  claim every dialect: Dialect {
    if result is some(keyword) {
      translation_spec.acts_on(dialect, name) == (keyword.is_in(dialect) and keyword.has_effect)
        and translation_spec.only_notes(dialect, name)
          == (keyword.is_in(dialect) and not keyword.has_effect)
    }
  }

  match name {
    "$ref" | "pattern" => effective(:draft4, :one(:text))
    "type" => effective(:draft4, :one(:types))
    "enum" => effective(:draft4, :one(:list))
    "required" => effective(:draft4, :one(:names))
    "uniqueItems" => effective(:draft4, :one(:boolean))
    "multipleOf" => effective(:draft4, :one(:positive))
    "minimum" | "maximum" => effective(:draft4, :one(:number))
    "exclusiveMinimum" | "exclusiveMaximum" => effective(:draft4, :one(:number))
    "minLength" | "minItems" | "minProperties" => effective(:draft4, :one(:count))
    "maxLength" | "maxItems" | "maxProperties" => effective(:draft4, :one(:count))
    "allOf" | "anyOf" | "oneOf" => effective(:draft4, :list_of_schemas)
    "not" | "additionalProperties" => effective(:draft4, :one(:schema))
    "properties" | "patternProperties" => effective(:draft4, :object_of(:schema))
    "items" => effective(:draft4, :one_or_more_schemas)
    "additionalItems" => effective(:draft4, :one(:schema), last: :draft2019)
    "dependencies" => effective(:draft4, :object_of(:schema_or_names), last: :draft7)
    "title" | "description" | "format" => annotation(:draft4, :one(:text))
    "default" => annotation(:draft4, :one(:anything))

    "const" => effective(:draft6, :one(:anything))
    "contains" | "propertyNames" => effective(:draft6, :one(:schema))
    "examples" => annotation(:draft6, :one(:list))

    "if" | "then" | "else" => effective(:draft7, :one(:schema))
    "$comment" | "contentEncoding" | "contentMediaType" => annotation(:draft7, :one(:text))
    "readOnly" | "writeOnly" => annotation(:draft7, :one(:boolean))

    "$anchor" => effective(:draft2019, :one(:text))
    "$recursiveRef" => effective(:draft2019, :one(:text), last: :draft2019)
    "minContains" | "maxContains" => effective(:draft2019, :one(:count))
    "dependentRequired" => effective(:draft2019, :object_of(:names))
    "dependentSchemas" => effective(:draft2019, :object_of(:schema))
    "unevaluatedItems" | "unevaluatedProperties" => effective(:draft2019, :one(:schema))
    "$vocabulary" => annotation(:draft2019, :object_of(:boolean))
    "contentSchema" => annotation(:draft2019, :one(:schema))
    "deprecated" => annotation(:draft2019, :one(:boolean))

    "$dynamicAnchor" | "$dynamicRef" => effective(:draft2020, :one(:text))
    "prefixItems" => effective(:draft2020, :list_of_schemas)
    else => none
  }
}

fn effective(first: Dialect, shape: Shape, last: Dialect = :draft2020) -> Keyword {
  Keyword { first, last, has_effect: true, shape }
}

fn annotation(first: Dialect, shape: Shape) -> Keyword {
  Keyword { first, has_effect: false, shape }
}

pub fn Keyword.is_in(self, dialect: Dialect) -> Bool {
  not dialect.is_before(@first) and not @last.is_before(dialect)
}

pub fn Shape.allows(self, value: Tree, allows_schema: fn(Tree) -> Bool) -> Bool {
  match self {
    :one(kind) => kind.allows(value, allows_schema)
    :one_or_more_schemas if value is not :list(_) => allows_schema(value)
    :one_or_more_schemas | :list_of_schemas =>
      value is :list(items) and not items.is_empty() and items.all(allows_schema)
    :object_of(kind) =>
      value is :object(fields) and fields.values.all(each => kind.allows(each, allows_schema))
  }
}

fn Kind.allows(self, value: Tree, allows_schema: fn(Tree) -> Bool) -> Bool {
  match self {
    :anything => true
    :boolean => value is :bool(_)
    :text => value is :text(_)
    :number => value is :number(_)
    :positive => value.as_float() is some(number) and number > 0.0
    :count => value.as_float() is some(number) and number >= 0.0 and number == number.floor()
    :list => value is :list(_)
    :names => are_names(value)
    :types => is_type(value)
      or (value is :list(items)
        and not items.is_empty()
        and are_names(value)
        and items.all(is_type))
    :schema => allows_schema(value)
    :schema_or_names => are_names(value) or allows_schema(value)
  }
}

fn are_names(value: Tree) -> Bool {
  :list(items) = value else return false
  Set.of(items.filter_map(item => item.as_text().map(name => "{name}"))).size == items.size
}

fn is_type(value: Tree) -> Bool {
  value is :text("array" | "boolean" | "integer" | "null" | "number" | "object" | "string")
}
