import ./declarations { Declarations, Need }
import ./fixtures { declared_dev }
import ./placing
import ./planning

fn picture_of(declared: Declarations) -> Text {
  draw(planning.make_plan(placing.resolve(declared)).deployments[0])
}

test "there's a card for each service in use, and an arrow for each connection" {
  members = `"local": ["api"], "shared": {"pg": {"host": "db"}}, "may_fake": ["mail", "db"]`
  picture = picture_of(declared_dev(members))
  for title in ["api (local)", "pg (shared)", "fake-mail (stand-in)"] {
    expect picture.count(">{title}<") == 1
  }

  expect not picture.contains("fake-db")
  expect picture.lines().filter(line => line.contains("<title>")) == [
    "<g><title>api gets db from pg at db:5432</title>",
    "<g><title>api gets mail from fake-mail at fake-mail.dev:2</title>",
  ]
}

test "only a late need's arrow is dashed" {
  var declared = declared_dev(`"local": ["api", "pg"]`)
  expect picture_of(declared).count(`stroke-dasharray="6 4"`) == 0
  declared.services["pg"].needs["http"] = Need { is_late: true }
  expect picture_of(declared).count(`stroke-dasharray="6 4"`) == 1
}

// The columns reach from 40 to 140, from 220 to 320 and from 400 to 500.
fn arrow_along(route: Route) -> Text {
  draw_arrow(Columns { width: 100 }, route, :local, false).into_text()
}

test "an arrow is straight within a column, and bends only in the gaps" {
  offer = Stop { column: 0, y: 4 }
  across = Route { need: Stop { column: 2, y: 4 }, lanes: [Stop { column: 1, y: 54 }], offer }
  expect arrow_along(across)
    .contains("M400,100 C360,100 360,150 320,150 L220,150 C180,150 180,100 140,100")

  back = Route { need: Stop { column: 0, y: 104 }, lanes: [Stop { column: 0, y: 54 }], offer }
  expect arrow_along(back).contains("M40,200 C0,200 0,150 40,150 L140,150 C180,150 180,100 140,100")
}
