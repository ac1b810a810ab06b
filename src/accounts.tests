import keys
import tasks
import server/scenarios { anonymous }
import ./scene { admin, with_server }

with scenarios
with Keys, keys.KeyChecks = scene.secrets()

fn listed(query: Str = "") -> List<Account> {
  json.decode<List<Account>>(admin().get("/accounts?{query}").json_at("items"))
}

test "the list says which accounts have a token, and shows nothing more of it" {
  with_server(() => {
    first = `{"id":1,"name":"admin","role":"admin","has_token":true}`
    _ = admin().post("/accounts", `{"name":"Books","role":"accountant"}`)
    expect admin().get("/accounts").json_at("items")
      == "[{first},{`{"id":2,"name":"Books","role":"accountant","has_token":false}`}]"

    _ = admin().post("/accounts/2/token", "")
    expect admin().get("/accounts").json_at("items")
      == "[{first},{`{"id":2,"name":"Books","role":"accountant","has_token":true}`}]"
  })
}

test "accounts are paged in order of id, whoever added them" {
  with_server(() => {
    eve = scene.add_account("eve", "admin")
    for _ in 0..9 { _ = eve.post("/accounts", `{"name":"spare","role":"admin"}`) }
    _ = admin().post("/accounts/3/token", "")

    expect listed("limit=8").map(account => account.id) == [1, 2, 3, 4, 5, 6, 7, 8]
    next = admin().get("/accounts?limit=8").text_at("next")
    expect listed("after={next}").map(account => account.id) == [9, 10, 11]
  })
}

test "only an admin lists accounts or ends a token, even their own" {
  (role, statuses) =
    each(("admin", [200, 204]), ("accountant", [403, 403]), ("checkout", [403, 403]))

  with_server(() => {
    eve = scene.add_account("eve", role)
    expect anonymous().get("/accounts").status() == 401
    expect anonymous().delete("/accounts/2/token").status() == 401
    expect [eve.get("/accounts").status(), eve.delete("/accounts/2/token").status()] == statuses
    expect listed()[1].has_token == (role != "admin")
  })
}

test "an ended token stops working, and its account can be given another" {
  with_server(() => {
    books = scene.add_account("Books", "accountant")
    ann = scene.add_account("ann", "accountant")
    for _ in 0..2 {
      expect admin().delete("/accounts/2/token").status() == 204
      expect books.get("/districts").status() == 401 and ann.get("/districts").status() == 200
      expect listed().map(account => account.has_token) == [true, false, true]
    }

    renewed = scene.with_token("renewed", admin().post("/accounts/2/token", "").text_at("token"))
    expect renewed.get("/districts").status() == 200 and books.get("/districts").status() == 401

    expect admin().delete("/accounts/1/token").status() == 409
    expect admin().delete("/accounts/99999/token").status() == 404
    expect listed().map(account => account.has_token) == [true, true, true]
  })
}

test "an admin who renews their token just as it's taken away is left with none" {
  ender = each(0..4)
  with_server(() => {
    eve = scene.add_account("eve", "admin")
    replies = tasks.map_index(4, i => {
      if i == ender {
        admin().delete("/accounts/2/token")
      } else {
        eve.post("/accounts/2/token", "")
      }
    })

    expect replies[ender].status() == 204 and not listed()[1].has_token
  })
}

test "of two admins who end each other's tokens at once, just one is shut out" {
  with_server(() => {
    admins = [scene.add_account("eve", "admin"), scene.add_account("ann", "admin")]
    statuses = tasks.map_index(2, i => admins[i].delete("/accounts/{3 - i}/token").status())
    expect statuses.sorted() == [204, 401]
    expect listed()[1..].map(account => account.has_token) == statuses.map(status => status == 204)
  })
}
