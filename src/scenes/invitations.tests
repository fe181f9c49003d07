// The keeper's codes, and joining an invited circle.
import json
import tasks
import server/scenarios { Reply, anonymous, as_user, hour, power_loss, start, wait }
import /src/main { with_invited_circle, with_server }
import ./helpers/players { can_log_in, log_in, password_of, sign_up }

with scenarios

fn new_invitation() -> Text {
  log_in("keeper").post("/invitations", "").text_at("invitation")
}

test "only the keeper gets a code, which is new each time and is never saved or logged" {
  with_server(() => {
    expect anonymous().post("/invitations", "").status() == 401
    expect sign_up("ann").post("/invitations", "").status() == 403

    since = scenarios.checkpoint()
    keeper = log_in("keeper").with_header("idempotency-key", "first invitation")
    made = keeper.post("/invitations", "")
    code = made.text_at("invitation")
    expect made.status() == 201 and made.body == json.object().put("invitation", code).finish()
    expect code.size >= 32 and code != new_invitation()
    expect keeper.post("/invitations", "").text_at("error") == "already_done"
    expect scenarios.count_writes_containing(code) == 0 and not since.was_logged(code)
  })
}

fn join_with(code: Str, name: Str) -> Reply {
  body = json.object().put("name", name).put("password", password_of(name)).put("invitation", code)
  anonymous().post("/join", body.finish())
}

test "a missing, unknown or used code gets the same refusal, whatever else is sent" {
  with_invited_circle(() => {
    used = new_invitation()
    expect join_with(used, "ann").status() == 200
    refused = join_with(used, "bob")
    expect refused.status() == 403 and refused.text_at("error") == "bad_invitation"

    _ = new_invitation()
    codes: List<Text> = [json.quote(used), `"made-up"`, `""`, `"\u0000"`, "null", "7", "[]"]
    for field in codes.map(code => `,"invitation":` + code) + [""] {
      for login in [
        `"name":"bob","password":"bob password"`,
        `"name":"keeper","password":"bob password"`,
        `"name":"bob","password":"x"`,
        `"name":""`,
      ] {
        reply = anonymous().post("/join", `{` + login + field + `}`)
        expect reply.status() == 403 and reply.body == refused.body
      }
    }

    expect not can_log_in("bob")
  })
}

test "a code outlasts restarts, time and refused joins, and then makes one account" {
  with_invited_circle(() => {
    code = new_invitation()
    power_loss()
    wait(hour * 24 * 400)
    start([])

    taken = join_with(code, "keeper")
    expect taken.status() == 409 and taken.text_at("error") == "taken"
    weak = anonymous().post("/join", "name=ann&password=x&invitation={code}", :form)
    expect weak.status() == 400 and weak.text_at("error") == "bad_password"

    joined = join_with(code, "ann")
    expect joined.status() == 200 and joined.text_at("name") == "ann"
    expect as_user("ann").with_login(joined).post("/invitations", "").status() == 403
    expect join_with(code, "bob").text_at("error") == "bad_invitation" and not can_log_in("bob")
  })
}

test "six joins that send one code at once make one account" {
  set_time_limit(5m)
  with_invited_circle(() => {
    (code, names) = (new_invitation(), ["ann", "bob", "cy", "di", "ed", "flo"])
    statuses =
      simulate(only: [], () => tasks.map_index(6, at => join_with(code, names[at]).status()))
    expect statuses.sorted() == [200, 403, 403, 403, 403, 403]

    have_joined = statuses.map(status => status == 200)
    expect names.map(name => can_log_in(name)) == have_joined
    power_loss()
    start([])
    expect names.map(name => can_log_in(name)) == have_joined
  })
}

test "the loser of a race for one code and one name is told that the code is bad" {
  set_time_limit(5m)
  with_invited_circle(() => {
    code = new_invitation()
    statuses = simulate(only: [], () => tasks.map_index(2, _ => join_with(code, "ann").status()))
    expect statuses.sorted() == [200, 403]
  })
}

test "whatever fails, a code is used up just when it makes an account" {
  set_time_limit(5m)
  with_invited_circle(() => {
    code = new_invitation()
    first = simulate(() => join_with(code, "ann"))
    second = join_with(code, "bob")
    expect second.status() == if can_log_in("ann") { 403 } else { 200 }
    if first.end is :status(200) { expect second.status() == 403 }
  })
}

test "an open circle ignores a code, and its accounts still work once it's invited" {
  with_server(() => {
    code = new_invitation()
    ann = sign_up("ann")
    expect join_with(code, "bob").status() == 200

    start(["JOINING=invited"])
    expect can_log_in("ann") and can_log_in("bob") and ann.post("/logout", "").status() == 204
    expect join_with(code, "cy").status() == 200 and join_with(code, "di").status() == 403

    start(["JOINING=open"])
    expect join_with(code, "di").status() == 200
  })
}
