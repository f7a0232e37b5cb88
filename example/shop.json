{
  "services": {
    "web": {
      "offers": {"storefront": 8080},
      "needs": {"accounts-api": {}, "catalog-api": {}, "orders-api": {}}
    },
    "accounts": {
      "offers": {"accounts-api": 8080},
      "needs": {"database": {}, "mail": {}}
    },
    "catalog": {
      "offers": {"catalog-api": 8080},
      "needs": {"database": {}, "search": {}, "cache": {"optional": true}}
    },
    "orders": {
      "offers": {"orders-api": 8080},
      "needs": {"database": {}, "billing-api": {}, "queue": {}}
    },
    "billing": {
      "offers": {"billing-api": 8080},
      "needs": {"database": {}, "payments": {}, "orders-api": {"late": true}}
    },
    "notifier": {"needs": {"queue": {}, "mail": {}}},
    "postgres": {"offers": {"database": 5432}},
    "ledger-db": {"offers": {"database": 5432}},
    "rabbitmq": {"offers": {"queue": 5672}},
    "redis": {"offers": {"cache": 6379}},
    "opensearch": {"offers": {"search": 9200}},
    "mail-relay": {"offers": {"mail": 587}},
    "card-gateway": {"offers": {"payments": 443}}
  },
  "stand_ins": {
    "mailpit": {"offers": {"mail": 1025}},
    "fake-cards": {"offers": {"payments": 12111}}
  },
  "environments": {
    "laptop": {
      "production": false,
      "host": "127.0.0.1",
      "local": ["web", "accounts", "catalog", "orders", "billing", "notifier", "postgres", "rabbitmq"],
      "shared": {"opensearch": {"from": "staging"}},
      "may_fake": ["mail", "payments"],
      "overrides": {
        "accounts": {"ports": {"accounts-api": 8081}},
        "catalog": {"ports": {"catalog-api": 8082}},
        "orders": {"ports": {"orders-api": 8083}},
        "billing": {"ports": {"billing-api": 8084}}
      }
    },
    "staging": {
      "production": false,
      "host": "{service}.staging.internal",
      "local": [
        "web", "accounts", "catalog", "orders", "billing", "notifier",
        "postgres", "rabbitmq", "redis", "opensearch"
      ],
      "shared": {"card-gateway": {"host": "api.cards.example", "third_party": true}},
      "may_fake": ["mail", "payments"]
    },
    "production": {
      "production": true,
      "host": "{service}.prod.internal",
      "local": [
        "web", "accounts", "catalog", "orders", "billing", "notifier",
        "ledger-db", "rabbitmq", "redis", "opensearch"
      ],
      "shared": {
        "postgres": {"host": "main.db.example", "ports": {"database": 6432}},
        "mail-relay": {"host": "smtp.mail.example", "third_party": true},
        "card-gateway": {"host": "api.cards.example", "third_party": true}
      },
      "overrides": {
        "accounts": {"use": {"database": "postgres"}},
        "catalog": {"use": {"database": "postgres"}},
        "orders": {"use": {"database": "postgres"}}
      }
    }
  }
}
