{
  "$schema": "https://json-schema.org/draft/2020-12/schema",
  "title": "Order",
  "properties": {
    "total": { "$ref": "parts/billing.json#/$defs/Price" },
    "bill_to": { "$ref": "parts/billing.json#/$defs/Address", "description": "Who pays" },
    "ship_to": { "$ref": "parts/shipping.json#/$defs/Address" }
  }
}
