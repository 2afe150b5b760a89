import server/scenarios
import ./samples { curry }
import ./scenes { owner, with_server }

test "a dish's name is used once" with scenarios {
  with_server(() => {
    olga = owner()
    expect olga.post("/dishes", json.encode(curry())).text_at("name") == "Curry"
    again = olga.post("/dishes", json.encode(Dish { ..curry(), name: " CURRY" }))
    expect again.text_at("error") == "name_taken"
  })
}

test "a dish that makes no sense is refused" with scenarios {
  with_server(() => {
    olga = owner()
    for (good, bad) in [
      ("Curry", " "),
      ("stove", "Stove"),
      (":10", ":0"),
      (":45", ":1441"),
      ("6,12,24", ""),
      ("6,12", "0,12"),
      (":120", ":-1"),
    ] {
      expect olga.post("/dishes", json.encode(curry()).replace(good, bad)).status() == 400
    }
  })
}
