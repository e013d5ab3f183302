{
  "$defs": {
    "Address": {
      "properties": { "street": { "type": "string" }, "care_of": { "$ref": "#/$defs/Address" } }
    }
  }
}
