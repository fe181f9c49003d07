// What the scenes do with accounts and tokens.
import json
import server/scenarios { Reply, TestClient, anonymous, as_user }

// Each account is made with this password.
pub fn password_of(name: Str) -> Text { "{name} password" }

// `password` is the account's usual one if it's left out.
pub fn login_body(name: Str, password: Str? = none) -> Text {
  json.object().put("name", name).put("password", password else password_of(name)).finish()
}

pub fn send_join(name: Str, password: Str? = none) -> Reply {
  anonymous().post("/join", login_body(name, password))
}

pub fn send_login(name: Str, password: Str? = none) -> Reply {
  anonymous().post("/login", login_body(name, password))
}

pub fn sign_up(name: Str) -> TestClient { as_user(name).with_login(send_join(name)) }

pub fn log_in(name: Str, password: Str? = none) -> TestClient {
  as_user(name).with_login(send_login(name, password))
}

pub fn can_log_in(name: Str) -> Bool {
  status = send_login(name).status()
  expect status == 200 or status == 401
  status == 200
}

pub fn is_signed_in(player: TestClient) -> Bool {
  status = player.get("/species/emperor/moths").status()
  expect status == 200 or status == 401
  status == 200
}

pub fn change_password(player: TestClient, old_password: Str, new_password: Str) -> Reply {
  body = json.object().put("old_password", old_password).put("new_password", new_password)
  player.post("/password", body.finish())
}

pub fn bearer_of(token: Str) -> TestClient {
  anonymous().with_header("authorization", "Bearer {token}")
}
