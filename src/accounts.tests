import server/scenarios { anonymous }
import ./scenes { hire, log_in_as, new_person, owner, with_server }

test "a manager can't make an owner, or remove a peer" with scenarios {
  with_server(() => {
    max = hire("max", :manager)
    expect max.post("/staff", new_person("eve", :owner)).status() == 403
    peer = max.post("/staff", new_person("mia", :manager)).text_at("id")
    expect max.delete("/staff/{peer}").status() == 403
    expect owner().delete("/staff/{peer}").status() == 204
    expect max.get("/staff").int_at("items.size") == 2
  })
}

test "a new password replaces the one that the manager chose" with scenarios {
  with_server(() => {
    cy = hire("cy", :cook)
    change = `{"old_password":"cy password","new_password":"only cy knows"}`
    expect cy.post("/password", change).status() == 200
    expect anonymous().post("/login", `{"name":"cy","password":"cy password"}`).status() == 401
    expect anonymous().post("/login", `{"name":"cy","password":"only cy knows"}`).text_at("role")
      == "cook"
  })
}

test "logging out ends that login, and no other" with scenarios {
  with_server(() => {
    (first, second) = (hire("sam", :server), log_in_as("sam"))
    expect first.post("/logout", "").status() == 204
    expect first.get("/dishes").status() == 401 and second.get("/dishes").status() == 200
  })
}
