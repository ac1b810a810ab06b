import keys
import server/scenarios
import ./scene { add_account, with_server }

with scenarios
with Keys, keys.KeyChecks = scene.secrets()

test "an accountant adds a district once, under a code with one spelling" {
  with_server(() => {
    (ann, shop) = (add_account("ann", "accountant"), add_account("shop", "checkout"))
    state = `{"code":"FR","name":"Franklin","kind":"state"}`
    expect shop.post("/districts", state).status() == 403
    expect ann.post("/districts", state).status() == 201
    expect ann.post("/districts", state).text_at("code") == "code_taken"
    expect ann.post("/districts", state.replace("FR", "fr")).status() == 400
    expect ann.get("/districts").json_at("items") == "[{state}]"
  })
}
