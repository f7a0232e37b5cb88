// Which provider a need gets, and when it may go without.
import server/scenarios
import ../fixtures { shop }
import ../main { expect_refused, expect_wiring }

test "a misspelled optional need is reported once, and doesn't just go without" with scenarios {
  misspelled = shop.replace(`"cache": {"optional"`, `"cahce": {"optional"`)
  expect_refused(misspelled.replace("need.cache.", "need.cahce."), [
    "catalog has an optional need for cahce, which no other service or stand-in offers",
  ])
}

test "an optional need goes without if its provider is only somewhere else" with scenarios {
  // No environment starts the last service, so nobody has to offer what it needs.
  declarations = `
    {"services": {"api": {"needs": {"cache": {"optional": true}, "mail": {"optional": true}}},
                  "redis": {"offers": {"cache": 6379}},
                  "NAME": {"needs": {"fax": {"optional": true}}}},
     "stand_ins": {"mailpit": {"offers": {"mail": 1025}}},
     "environments": {"laptop": {"production": false, "host": "127.0.0.1", "local": ["api"]}}}
    `
  expect_wiring(declarations.replace("NAME", "s".repeat(63)), """
    laptop
      api  cache  (nothing)
      api  mail   (nothing)

    """)
}
