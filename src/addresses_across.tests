import ./declarations { Mistakes }
import ./fixtures { declare, plan_for, plan_mistakes, setup }

test "an address is reported once for each later environment, however many offers are on it" {
  on_box = `"local": ["pg"], "overrides": {"pg": {"host": "box.example"}}`
  var declared = declare([setup("qa", on_box), setup("dev", on_box), setup("uat", on_box)])
  declared.services["pg"].offers["admin"] = 5432
  rule = "Two environments can't start services at one address"
  expect plan_for(declared) fails Mistakes {
    messages: [
      "qa: pg is at box.example:5432, and so is dev's pg. {rule}",
      "uat: pg is at box.example:5432, and so is dev's pg. {rule}",
    ],
  }
}

test "a name with no dot is each environment's own, but never production's too" {
  on_box = `"local": ["pg"], "overrides": {"pg": {"host": "box"}}`
  expect plan_mistakes([setup("dev", on_box), setup("qa", on_box)]) == []
  expect plan_mistakes([setup("live", on_box), setup("qa", on_box)]).size == 1
}
