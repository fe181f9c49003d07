// How many requests a caller can have open at once, and which requests count together. The limit
// keeps one player's long notebook reads from filling the server. It mustn't let a thief with a
// stolen token keep the player from changing their password, or keep them out afterward.
import codec
import server/http
import ./state { State }

// For each allowance. The next request gets 429.
pub const max_per_allowance = 8

type Allowance =
  // A password change is the cure for a stolen token, so no other token can use up its allowance.
  | changing_password(token_tag: Text)
  // A player's tokens share one for the rest. Each new password starts another, since what an ended
  // token still holds open isn't the player's.
  | everything_else(password_changes: Int)

fn allowance_for(request: http.SignInRequest, player_id: Str, state: State) -> Allowance {
  if request.without_body().path == "/password" and request.bearer() is some(token) {
    :changing_password(codec.hex(token.hash()[..8]))
  } else {
    :everything_else(state.password_change_count(player_id))
  }
}

// The library calls an allowance a tenant, and tells them apart by name. A busy server logs the
// names, so they have only part of a token's hash.
pub fn tenant_name(request: http.SignInRequest, player_id: Str, state: State) -> Text {
  "{player_id} {allowance_for(request, player_id, state)}"
}
