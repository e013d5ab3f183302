{
  "$defs": {
    "Price": { "$ref": "../money.json" },
    "Address": { "properties": { "email": { "type": "string" } }, "required": ["email"] },
    "Invoice": { "$ref": "never-needed.json" }
  }
}
