{
  "services": {
    "web": {
      "offers": {"storefront": 8080},
      "needs": {"accounts-api": {}, "catalog-api": {}, "orders-api": {}},
      "settings": {
        "PORT": "{offer.storefront.port}",
        "ACCOUNTS_URL": "{need.accounts-api.url}",
        "CATALOG_URL": "{need.catalog-api.url}",
        "ORDERS_URL": "{need.orders-api.url}"
      }
    },
    "accounts": {
      "offers": {"accounts-api": 8080},
      "schemes": {"accounts-api": "http"},
      "needs": {"database": {}, "mail": {}},
      "settings": {
        "PORT": "{offer.accounts-api.port}",
        "DATABASE_URL": "{need.database.url}/{service}",
        "SMTP_SERVER": "{need.mail.address}"
      }
    },
    "catalog": {
      "offers": {"catalog-api": 8080},
      "schemes": {"catalog-api": "http"},
      "needs": {"database": {}, "search": {}, "cache": {"optional": true}},
      "settings": {
        "PORT": "{offer.catalog-api.port}",
        "DATABASE_URL": "{need.database.url}/{service}",
        "SEARCH_URL": "{need.search.url}",
        "REDIS_URL": "{need.cache.url}/0"
      }
    },
    "orders": {
      "offers": {"orders-api": 8080},
      "schemes": {"orders-api": "http"},
      "needs": {"database": {}, "billing-api": {}, "queue": {}},
      "settings": {
        "PORT": "{offer.orders-api.port}",
        "DATABASE_URL": "{need.database.url}/{service}",
        "BILLING_URL": "{need.billing-api.url}",
        "AMQP_URL": "{need.queue.url}"
      }
    },
    "billing": {
      "offers": {"billing-api": 8080},
      "schemes": {"billing-api": "http"},
      "needs": {"database": {}, "payments": {}, "orders-api": {"late": true}},
      "settings": {
        "PORT": "{offer.billing-api.port}",
        "DATABASE_URL": "{need.database.url}/{service}",
        "CARDS_URL": "{need.payments.url}/v1",
        "ORDERS_URL": "{need.orders-api.url}"
      }
    },
    "notifier": {
      "needs": {"queue": {}, "mail": {}},
      "settings": {
        "AMQP_URL": "{need.queue.url}",
        "SMTP_SERVER": "{need.mail.address}",
        "MAIL_FROM": "The Shop ({environment}) <hello@shop.example>"
      }
    },
    "postgres": {
      "offers": {"database": 5432},
      "schemes": {"database": "postgres"},
      "settings": {"PGPORT": "{offer.database.port}"}
    },
    "ledger-db": {
      "offers": {"database": 5432},
      "schemes": {"database": "postgres"},
      "settings": {"PGPORT": "{offer.database.port}"}
    },
    "rabbitmq": {"offers": {"queue": 5672}, "schemes": {"queue": "amqp"}},
    "redis": {"offers": {"cache": 6379}, "schemes": {"cache": "redis"}},
    "opensearch": {"offers": {"search": 9200}, "schemes": {"search": "http"}},
    "mail-relay": {"offers": {"mail": 587}},
    "card-gateway": {"offers": {"payments": 443}, "schemes": {"payments": "https"}}
  },
  "stand_ins": {
    "mailpit": {"offers": {"mail": 1025}, "settings": {"MP_SMTP_BIND_ADDR": "{offer.mail.address}"}},
    "fake-cards": {"offers": {"payments": 12111}, "schemes": {"payments": "http"}}
  },
  "environments": {
    "laptop": {
      "production": false,
      "host": "127.0.0.1",
      "local": ["web", "accounts", "catalog", "orders", "billing", "notifier", "postgres", "rabbitmq"],
      "shared": {"opensearch": {"from": "staging"}},
      "may_fake": ["mail", "payments"],
      "move_ports": true
    },
    "staging": {
      "production": false,
      "host": "{service}.staging.internal",
      "local": [
        "web", "accounts", "catalog", "orders", "billing", "notifier",
        "postgres", "rabbitmq", "redis", "opensearch"
      ],
      "shared": {"card-gateway": {"host": "api.cards.example", "third_party": true}},
      "may_fake": ["mail", "payments"]
    },
    "production": {
      "production": true,
      "host": "{service}.prod.internal",
      "local": [
        "web", "accounts", "catalog", "orders", "billing", "notifier",
        "ledger-db", "rabbitmq", "redis", "opensearch"
      ],
      "shared": {
        "postgres": {"host": "main.db.example", "ports": {"database": 6432}},
        "mail-relay": {"host": "smtp.mail.example", "third_party": true},
        "card-gateway": {"host": "api.cards.example", "third_party": true}
      },
      "overrides": {
        "accounts": {"use": {"database": "postgres"}},
        "catalog": {"use": {"database": "postgres"}},
        "orders": {"use": {"database": "postgres"}},
        "notifier": {"settings": {"MAIL_FROM": "The Shop <hello@shop.example>"}},
        "opensearch": {"schemes": {"search": "https"}}
      }
    }
  }
}
