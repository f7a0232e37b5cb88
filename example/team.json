{
  "services": {
    "api": {
      "offers": {"http": 8080},
      "needs": {"database": {}, "mail": {}},
      "settings": {"SMTP_SERVER": "{need.mail.address}"}
    },
    "postgres": {"offers": {"database": 5432}},
    "smtp": {"offers": {"mail": 587}}
  },
  "stand_ins": {"mailpit": {"offers": {"mail": 1025}}},
  "environments": {
    "laptop": {
      "production": false,
      "host": "127.0.0.1",
      "local": ["api", "postgres"],
      "may_fake": ["mail"]
    },
    "production": {
      "production": true,
      "host": "{service}.prod.internal",
      "local": ["api", "postgres"],
      "shared": {"smtp": {"host": "smtp.mail.example"}}
    }
  }
}
