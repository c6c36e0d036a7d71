import keys
import server/scenarios
import ../fixtures { add_account, add_system, admin, is_refused_for, with_server }

with scenarios, Keys, keys.KeyChecks = fixtures.server_keys()

test "a list goes on from a page's next, and names the field if it's given anything else" {
  with_server(() => {
    (sol, _) = (add_system(), add_system("Other"))
    _ = (sol.add_show([]), sol.add_show([]), add_account("pat", "presenter"))
    for list in ["/accounts", "/systems", "{sol.path()}/shows"] {
      next = admin().get("{list}?limit=1").text_at("next")
      expect admin().get("{list}?after={next}").int_at("items.0.id") == 2

      refused = admin().get("{list}?after=x")
      expect is_refused_for(refused, "after")
    }
  })
}
