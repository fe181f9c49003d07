// Logging in, and changing a password.
import tasks
import server/scenarios { anonymous, as_user, power_loss, start, wait }
import /src/main { with_emperor, with_server }
import /src/samples { emperor_json }
import ./helpers/game { collector }
import ./helpers/players {
  can_log_in, change_password, is_signed_in, log_in, login_body, send_join, send_login, sign_up,
}

with scenarios

test "joining and logging in take a form as well as JSON" {
  with_emperor(() => {
    for path in ["/join", "/login"] {
      reply = anonymous().post(path, "name=ann&password=ann+password", :form)
      expect is_signed_in(as_user("ann").with_login(reply))
    }

    expect can_log_in("ann")
  })
}

test "a new password ends the old one and every token, and a refused one ends nothing" {
  with_emperor(() => {
    (ann, other, bob) = (collector("ann"), log_in("ann"), sign_up("bob"))
    her_moths = ann.get("/species/emperor/moths").body
    expect change_password(anonymous(), "ann password", "a better one").status() == 401
    expect change_password(ann, "bob password", "a better one").status() == 403
    expect change_password(ann, "ann password", "x").status() == 400
    expect ann.post("/password", `{"new_password":"a better one"}`).status() == 400
    expect is_signed_in(ann) and is_signed_in(other) and can_log_in("ann")

    changed = change_password(ann, "ann password", "a better one")
    expect changed.status() == 204 and changed.body == ""
    for _ in 0..2 {
      expect not is_signed_in(ann) and not is_signed_in(other) and not can_log_in("ann")
      renewed = log_in("ann", "a better one")
      expect renewed.get("/species/emperor/moths").body == her_moths and is_signed_in(bob)
      power_loss()
      start([])
    }
  })
}

test "a new password is refused just when joining with it would be" {
  name = each("Lepidopterist", "Ren\u{e9}e-Moth", "Stra\u{df}en-Moth")
  password = each(
    "seven77",
    "eight888",
    "iloveyou",
    "with a \u{0} in it",
    "x".repeat(4_096),
    "x".repeat(4_097),
    "Lepidopterist",
    "LEPIDOPTERIST",
    " Lepidopterist",
    "Lepidopterist2",
    "\u{ff2c}epidopterist",
    "Ren\u{e9}e-Moth",
    "REN\u{c9}E-MOTH",
    "Rene\u{301}e-Moth",
    "Stra\u{df}en-Moth",
    "Strassen-Moth",
  )

  var at_joining = 0
  with_server(() => at_joining = send_join(name, password).status())
  with_server(() => {
    player = as_user("player").with_login(send_join(name, "the first one"))
    statuses = (at_joining, change_password(player, "the first one", password).status())
    expect statuses == (200, 204) or statuses == (400, 400)
  })
}

test "a thief who logs in as the password is changed is left with nothing" {
  set_time_limit(5m)
  with_emperor(() => {
    ann = sign_up("ann")
    replies = simulate(only: [], () => tasks.map_index(3, at => {
      if at == 0 { return change_password(ann, "ann password", "a better one") }
      send_login("ann")
    }))

    expect replies[0].status() == 204
    for login in replies[1..] {
      expect login.status() == 401 or not is_signed_in(as_user("thief").with_login(login))
    }
  })
}

test "a thief's wrong guesses hold up a change until his token is logged out" {
  with_emperor(() => {
    (thief, ann) = (sign_up("ann"), log_in("ann"))
    for _ in 0..10 {
      expect change_password(thief, "a wrong one", "his own one").status() == 403
    }

    for _ in 0..3 {
      expect change_password(ann, "ann password", "a better one").status() == 429
      wait(30s)
      expect change_password(thief, "a wrong one", "his own one").status() == 403
    }

    expect thief.post("/logout", "").status() == 204
    wait(30s)
    expect change_password(thief, "a wrong one", "his own one").status() == 401
    expect change_password(ann, "ann password", "a better one").status() == 204
  })
}

test "of two changes at once, just the one that gets 204 counts" {
  set_time_limit(5m)
  with_emperor(() => {
    clients = [sign_up("ann"), log_in("ann")]
    are_done = simulate(only: [], () => tasks.map_index(2, at => {
      change_password(clients[at], "ann password", "new password {at}").status() == 204
    }))

    expect are_done[0] != are_done[1]
    for at, is_done in are_done {
      expect send_login("ann", "new password {at}").status() == if is_done { 200 } else { 401 }
    }
  })
}

test "whatever fails, the password and the tokens change together" {
  set_time_limit(5m)
  with_emperor(() => {
    ann = sign_up("ann")
    reply = simulate(() => change_password(ann, "ann password", "a better one"))
    is_changed = send_login("ann", "a better one").status() == 200
    if reply.end is :status(204) { expect is_changed }
    expect can_log_in("ann") != is_changed and is_signed_in(ann) != is_changed
  })
}

test "repeating an old login under its idempotency key doesn't get past a new password" {
  with_server(() => {
    (ann, thief) = (sign_up("ann"), anonymous().with_header("idempotency-key", "stolen login"))
    login = thief.new_request("POST", "/login", login_body("ann"))
    expect login.send().status() == 200
    expect change_password(ann, "ann password", "a better one").status() == 204
    expect login.send().status() == 401
  })
}

test "a restart doesn't bring back the keeper's first password" {
  with_server(() => {
    expect change_password(log_in("keeper"), "keeper password", "a better one").status() == 204
    start(["KEEPER_NAME={each("keeper", "Keeper")}", "KEEPER_PASSWORD=keeper password"])
    expect not can_log_in("keeper")
    keeper = log_in("keeper", "a better one")
    expect keeper.post("/species", emperor_json()).status() == 201
  })
}
