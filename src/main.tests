// These tests run the real server on a simulated network, disk and clock.
import server/access_test { Customer }
import server/request_search
import server/scenarios { TestClient, anonymous, as_user, day, kill, start, wait }

fn with_server(scenario: fn()) { scenarios.run(main, scenario) }

fn sign_up(name: Str) -> TestClient {
  as_user(name).with_login(anonymous().post("/join", "name={name}&password={name}+password", :form))
}

test "a game is created once for each idempotency key, even across a crash" with scenarios {
  with_server(() => {
    fay = sign_up("fay").with_header("idempotency-key", "k")
    created = fay.post("/games", `{"name":"Dryford"}`)
    expect created.status() == 201 and created.int_at("village.farms.size") == 6

    kill()
    start([])
    expect fay.post("/games", `{"name":"Dryford"}`).text_at("id") == created.text_at("id")
  })
}

test "a village that makes no sense is refused" with scenarios {
  with_server(() => {
    fay = sign_up("fay")
    loop_in_canal = `{"name":"x","farms":[{"name":"a","below":"b"},{"name":"b","below":"a"}]}`
    expect fay.post("/games", loop_in_canal).text_at("error") == "unknown_neighbor"
    expect fay.post("/games", `{"name":"x","weeks":17}`).status() == 400
    expect anonymous().post("/games", `{"name":"x"}`).status() == 401
  })
}

test "an old session needs the password to delete the account" with scenarios {
  with_server(() => {
    ann = sign_up("ann")
    wait(day)
    expect ann.delete("/me").status() == 403
    expect ann.call("DELETE", "/me", `{"password":"ann password"}`).status() == 204
  })
}

// A customer is one village.
fn set_up_customer(name: Str) -> Customer { Customer { people: [sign_up(name)] } }

test "each route keeps villages apart" with scenarios {
  set_time_limit(5m)
  access_test.run(with_server, set_up_customer)
}

// This sends thousands of generated requests, and fails if one breaks a rule in state.stet, causes
// a panic or gets a 500.
test "no sequence of requests breaks a rule" (seed: request_search.Seed) with scenarios {
  request_search.run(with_server, seed, set_up_customer)
}
