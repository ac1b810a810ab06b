import server/scenarios { anonymous }
import ./scene { add_account, admin, with_server }

with scenarios
with Keys, KeyChecks = scene.secrets()

test "only an admin hands out tokens, and a new token ends the last one" {
  with_server(() => {
    ann = add_account("ann", "accountant")
    expect ann.get("/districts").status() == 200
    expect anonymous().get("/districts").status() == 401
    expect ann.post("/accounts", `{"name":"bo","role":"admin"}`).status() == 403
    expect ann.post("/accounts/2/token", "").status() == 403
    expect admin().post("/accounts/2/token", "").status() == 201
    expect ann.get("/districts").status() == 401
  })
}
