import keys
import server/scenarios { anonymous }
import ./scene { admin, with_server }

with scenarios
with Keys, keys.KeyChecks = scene.secrets()

fn listed(query: Str = "") -> List<Account> {
  json.decode<List<Account>>(admin().get("/accounts?{query}").json_at("items"))
}

test "the list says which accounts have a token, and shows nothing more of it" {
  with_server(() => {
    first = `{"id":1,"name":"admin","role":"admin","has_token":true}`
    _ = admin().post("/accounts", `{"name":"Books","role":"accountant"}`)
    expect admin().get("/accounts").json_at("items")
      == "[{first},{`{"id":2,"name":"Books","role":"accountant","has_token":false}`}]"

    _ = admin().post("/accounts/2/token", "")
    expect admin().get("/accounts").json_at("items")
      == "[{first},{`{"id":2,"name":"Books","role":"accountant","has_token":true}`}]"
  })
}

test "accounts are paged in order of id, whoever added them" {
  with_server(() => {
    eve = scene.add_account("eve", "admin")
    for _ in 0..9 { _ = eve.post("/accounts", `{"name":"spare","role":"admin"}`) }
    _ = admin().post("/accounts/3/token", "")

    expect listed("limit=8").map(account => account.id) == [1, 2, 3, 4, 5, 6, 7, 8]
    next = admin().get("/accounts?limit=8").text_at("next")
    expect listed("after={next}").map(account => account.id) == [9, 10, 11]
  })
}

test "only an admin lists accounts" {
  with_server(() => {
    expect scene.add_account("eve", "admin").get("/accounts").status() == 200
    expect scene.add_account("ann", "accountant").get("/accounts").status() == 403
    expect scene.add_account("shop", "checkout").get("/accounts").status() == 403
    expect anonymous().get("/accounts").status() == 401
  })
}
