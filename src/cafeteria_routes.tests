import server/scenarios { kill }
import ./scenes { hire, owner, set_usual, with_server }

test "a manager sets the usual headcount, and any staff see it, also after a restart"
    with scenarios {
  with_server(() => {
    (max, cy, sam) = (hire("max", :manager), hire("cy", :cook), hire("sam", :server))
    expect cy.put("/cafeteria", `{"usual_diners":200}`).status() == 403
    expect sam.get("/cafeteria").body == `{"usual_diners":null}`
    expect max.put("/cafeteria", `{"usual_diners":200}`).body == `{"usual_diners":200}`

    kill()
    scenarios.start([])
    expect sam.get("/cafeteria").body == `{"usual_diners":200}`
  })
}

test "the usual headcount is a whole number from 1 to 100,000, and can't be cleared"
    with scenarios {
  with_server(() => {
    olga = owner()
    for diners in [1, 100_000] { set_usual(olga, diners) }
    for odd in ["0", "-1", "100001", "1.5", `"200"`, "null"] {
      expect olga.put("/cafeteria", `{"usual_diners":` + odd + `}`).status() == 400
    }

    expect olga.put("/cafeteria", `{}`).status() == 400
    expect olga.get("/cafeteria").int_at("usual_diners") == 100_000
  })
}
