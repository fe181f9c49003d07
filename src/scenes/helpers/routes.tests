// For the scenes that try every route.
import server/scenarios { TestClient }
import ./players { change_password }

// Each route's method, and a path for it with the emperor and moth 1.
pub fn every_route() -> List<Text> {
  scenarios.served_routes().map(((method, pattern)) => {
    path = pattern.replace(":species", "emperor").replace(":number", "1").replace(":id", "made-up")
    "{method} {path}"
  })
}

// two_worlds can't make up this route's body, so each outsider has to send one for it to copy.
pub fn show_password_route(players: [TestClient]) {
  for player in players {
    expect change_password(player, "a wrong one", "a better one").status() == 403
  }
}
