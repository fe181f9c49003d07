// These tests find each route by themselves, including any that's added later.
import server/access_test { Customer }
import server/request_search
import server/scenarios { hour, wait }
import /src/main { with_emperor }
import ./helpers/game { borrow, collector, forecast, lend, pair }
import ./helpers/players { change_password, log_in, password_of }

with scenarios

fn set_up_customer(name: Str) -> Customer {
  expect change_password(collector(name), password_of(name), password_of(name)).status() == 204
  (player, spare) = (log_in(name), log_in(name))
  _ = pair(player, 1, 2)
  wait(hour * 7)
  _ = pair(player, 3, 2)
  _ = lend(player, 2)
  _ = borrow(player, lend(collector("friend-of-{name}"), 1))
  _ = player.get("/species/emperor/notebook?shows=fringe:plain")
  _ = player.get("/species/emperor/notebook?must_carry=fringe:plain&could_carry=tails:comet")
  _ = forecast(player, 1, 2, "fringe:gilt")
  Customer {
    people: [player],
    staff: [log_in("keeper")],
    staff_only: ["POST /species", "POST /invitations"],
    leavers: [(spare, spare.new_request("POST", "/logout", ""))],
  }
}

test "each route keeps players apart" {
  set_time_limit(10m)
  access_test.run(with_emperor, set_up_customer, [
    :shared_reply("GET /species/:species/loans"),
    :shared_reply("GET /species/:species/leaderboard"),
    :shared_input("POST /species/:species/loans/:id/borrow", "id"),
    :shared("GET /species/:species"),  // These two need no sign-in.
    :shared("GET /species/:species/points"),
  ])
}

// The test above can't use this. The hatching job draws everyone's repeats from one simulated
// stream of random numbers, so it would take another player's draws for a leak.
fn set_up_repeater(name: Str) -> Customer {
  customer = set_up_customer(name)
  borrowed = 17
  expect pair(customer.people[0], borrowed, 2, repeat: 2).status() == 201
  customer
}

// This sends thousands of generated requests, and fails if one breaks a rule in rules.stet, causes
// a panic or gets a 500.
test "no sequence of requests breaks a rule" (seed: request_search.Seed) {
  set_time_limit(10m)
  request_search.run(with_emperor, seed, set_up_repeater)
}
