// The log mustn't show who made a private move. test/quiet_log.py checks the built server's too.
import server/scenarios { anonymous, as_user, checkpoint, set_disk_fault, wait }
import ../main { with_server }
import ./helpers { all_to_the_mill, always_open, join, new_table, sign_up }

with scenarios

// Each is good at some point in a week, for somebody. Each is also sent with the others' bodies.
const weekly_requests: [(Str, Str, Str)] = [
  ("PUT", "crop", `{"crop":"onions"}`),
  ("PUT", "weeks/1/ballot", `{"gauges":["Mill"]}`),
  ("PUT", "weeks/1/ballot", `{"proposal":1,"version":2}`),
  ("PUT", "weeks/1/gate", always_open),
  ("POST", "weeks/1/clearing", `{"reach":"Mill"}`),
  ("POST", "weeks/1/proposals", all_to_the_mill),
  ("POST", "weeks/1/run", `{"until":9}`),
]

test "no request in a game is logged, whoever sends it and however it ends" {
  is_watering = each(false, true)
  with_server(() => {
    table = new_table(["Headgate"])
    headgate = table.farmers["Headgate"]
    repeater = headgate.with_header("idempotency-key", "k")
    senders = [repeater, headgate, table.facilitator, sign_up("bo"), anonymous()]
    wait(1m)  // The server has its own lines to write as it starts.

    since = checkpoint()
    if is_watering { expect table.close_meeting(1).status() == 200 }
    for sender in senders {
      for (method, path, _) in weekly_requests {
        for (_, _, body) in weekly_requests {
          expect sender.call(method, "{table.game}/{path}", body).status() < 500
        }
      }
    }

    wait(1m)  // Some lines are saved up and written later.
    expect since.log_lines().is_empty() and since.output() == ""
  })
}

test "a move that can't be saved is logged as an error, with no member or game" {
  with_server(() => {
    var table = new_table([])
    joined = join("ann")
    ann = as_user("ann").with_login(joined)
    table.seat(ann, "Headgate")

    since = checkpoint()
    set_disk_fault(:full)
    expect table.plant(ann, "onions").status() == 507
    wait(1m)
    expect since.was_logged("the disk is full") and since.was_logged("507")
    for id in [joined.text_at("id"), table.game.trim_prefix("/games/")] {
      expect not since.was_logged(id)
    }
  })
}
