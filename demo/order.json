{
  "type": "object",
  "required": ["item", "quantity"],
  "additionalProperties": false,
  "properties": {
    "item": { "type": "string", "minLength": 1, "maxLength": 8 },
    "quantity": { "type": "integer", "minimum": 1, "maximum": 99 },
    "payment": {
      "oneOf": [
        { "enum": ["cash", "invoice"] },
        { "type": "object", "required": ["card"] }
      ]
    },
    "replaces": { "$ref": "#" },
    "history": { "$ref": "#/$defs/History" }
  },
  "$defs": {
    "History": {
      "type": "object",
      "required": ["before"],
      "properties": { "before": { "$ref": "#/$defs/History" } }
    }
  }
}
