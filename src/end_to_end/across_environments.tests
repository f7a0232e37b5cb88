// Addresses that two environments have in common, and services that wait across them.
import server/scenarios
import ../fixtures { api_and_pg, fake_db, team_file }
import ../main { expect_refused, expect_wiring }

test "two environments can't start services at one address" with scenarios {
  (host, respelled, address) = each(
    ("Test.Example", "test.example", "test.example:5432"),
    ("10.0.0.7", "::ffff:10.0.0.7", "10.0.0.7:5432"),
    ("fd00::7", "FD00:0::7", "[fd00::7]:5432"),  // It has no dot, but it isn't a name.
  )
  setups = `
    "qa": {"production": false, "host": "FIRST", "local": ["api", "pg"]},
    "staging": {"production": false, "host": "SECOND", "local": ["api", "pg"]}
    `
  rule = "Two environments can't start services at one address"
  on_one_host = setups.replace("FIRST", host).replace("SECOND", respelled)
  expect_refused(team_file(api_and_pg, on_one_host, fake_db), [
    "staging: pg is at {address}, and so is qa's pg. {rule}",
  ])
}

const api_and_relay = `"api": {"needs": {"mail": {}}}, "relay": {"offers": {"mail": 587}}`
const mailpit = `"mailpit": {"offers": {"mail": 1025}}`

test "a shared service can't be another environment's fake, even if it may fake" with scenarios {
  setups = `
    "qa": {"production": false, "host": "{service}.qa.internal", "local": ["api"], "may_fake": FAKES,
           "shared": {"relay": {"host": "mailpit.staging.internal", "ports": {"mail": 1025}}}},
    "staging": {"production": false, "host": "{service}.staging.internal", "local": ["api"],
                "may_fake": ["mail"]}
    `
  rule = "A shared service can't be at the address of another environment's stand-in"
  may_fake = each(`[]`, `["mail"]`)
  expect_refused(team_file(api_and_relay, setups.replace("FAKES", may_fake), mailpit), [
    "qa: relay is at mailpit.staging.internal:1025, and so is staging's mailpit. {rule}",
  ])
}

test "environments may have a bare name, a real service or an unused fake in common"
    with scenarios {
  setups = `
    "ci": {"production": false, "host": "{service}", "local": ["api"], "may_fake": ["mail"]},
    "compose": {"production": false, "host": "{service}", "local": ["api"], "may_fake": ["mail"]},
    "demo": {"production": false, "host": "demo.example", "local": ["api"],
             "shared": {"relay": {"host": "box.example"}}},
    "qa": {"production": false, "host": "box.example", "local": ["api"], "may_fake": ["mail"]},
    "staging": {"production": false, "host": "box.example", "local": ["api", "relay"],
                "may_fake": ["mail"]}
    `
  expect_wiring(team_file(api_and_relay, setups, mailpit), """
    ci
      api  mail  -> mailpit  mailpit:1025  stand-in

    compose
      api  mail  -> mailpit  mailpit:1025  stand-in

    demo
      api  mail  -> relay  box.example:587  shared

    qa
      api  mail  -> mailpit  box.example:1025  stand-in

    staging
      api  mail  -> relay  box.example:587  local

    """)
}

const ring = `
  {"services": {"a": {"offers": {"x": 8001}, "needs": {"y": {}}},
                "b": {"offers": {"y": 8002}, "needs": {"z": {}}},
                "c": {"offers": {"z": 8003}, "needs": {"x": {}}}},
   "environments": {
     "qa": {"production": false, "host": "qa.example", "local": ["a"],
            "shared": {"b": {"from": "staging"}}},
     "staging": {"production": false, "host": "staging.example", "local": ["b", "c"],
                 "shared": {"a": {"from": "qa"}}}}}
  `

test "services can't wait for each other across environments" with scenarios {
  chain = "qa's a -> staging's b -> staging's c -> qa's a"
  expect_refused(ring, [
    "services wait for each other: {chain}. Mark one of those needs \"late\": true",
  ])
}

test "a late need breaks a cycle across environments" with scenarios {
  expect_wiring(ring.replace(`{"z": {}}`, `{"z": {"late": true}}`), """
    qa
      a  y  -> b  staging.example:8002  shared from staging

    staging
      b  z  -> c  staging.example:8003  local
      c  x  -> a  qa.example:8001       shared from qa

    """)
}

test "a service that's shared by host waits for nothing" with scenarios {
  expect_wiring(ring.replace(`{"from": "qa"}`, `{"host": "qa.example"}`), """
    qa
      a  y  -> b  staging.example:8002  shared from staging

    staging
      b  z  -> c  staging.example:8003  local
      c  x  -> a  qa.example:8001       shared

    """)
}
