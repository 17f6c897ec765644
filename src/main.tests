// These tests are about the server as a whole. Like every file that says `with scenarios`, they run
// the real one on a simulated network, disk and clock.
import server/access_test { Customer }
import server/request_search
import server/scenarios
import ./desk {
  amend, analyst, buy, cancel, mark_own, post_snapshot, record, recorder, reduce, sell,
  token_settings, trade, unmark_own, with_server, withdraw,
}

with scenarios

test "the server won't start if a recorder could pass for an analyst" {
  analysts = each("ann:recorder-token-0123456789", "rack:analyst-token-0123456789")
  settings = [token_settings[0][..], "ANALYST_TOKENS={analysts}"]
  scenarios.run(main, autostart: false, settings, () => {
    ran = scenarios.run_command("")
    expect ran.exit_code == 2 and ran.stderr.contains("shares a name or a token")
  })
}

fn set_up_desk(name: Str) -> Customer {
  _ = post_snapshot(0, 0, [buy("x", 1, 2), sell("y", 2, 2)])
  record(1, [
    :add(buy("mine", 1, 2)),
    trade("mine", 1),
    amend("mine", 1, 2),
    reduce("x", 1),
    cancel("y"),
  ])
  for second in [1, 2] {
    _ = post_snapshot(0, second, [buy("x", 1, 2), sell("y", 2, 2)])
  }

  _ = withdraw(0, 1)
  mark_own(["mine", "{name}", "x"])
  _ = unmark_own("x")
  Customer { people: [recorder(), analyst()] }
}

test "no sequence of requests breaks a rule or panics" (seed: request_search.Seed) {
  set_time_limit(5m)
  request_search.run(with_server, seed, set_up_desk)
}
