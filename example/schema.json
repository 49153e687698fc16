{
  "tables": {
    "shops": {
      "fields": {
        "id": { "type": "uuid", "unique": true },
        "name": { "type": "text", "max_length": 40, "unique": true },
        "opened_at": { "type": "timestamp" }
      }
    },
    "users": {
      "fields": {
        "id": { "type": "integer", "min": 1, "unique": true },
        "email": { "type": "email", "unique": true },
        "shop_id": { "references": "shops.id" },
        "born": { "type": "date", "optional": true }
      }
    },
    "orders": {
      "fields": {
        "user_id": { "references": "users.id" },
        "number": { "type": "integer", "min": 1 },
        "total": { "type": "decimal", "min": 0 },
        "currency": { "type": "choice", "of": ["USD", "EUR"], "default": "EUR" }
      },
      "unique": [["user_id", "number"]]
    }
  }
}
