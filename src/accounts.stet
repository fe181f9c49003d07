// Signing up, logging in and out, and changing a password.
import codec
import error
import settings
import unicode
import server/account
import server/auth
import server/http { Anyone, NoLimit, Request, Response, SignedIn }
import server/members
import server/saved_state { Draft }
import server/verbs { Verbs }
import ./invitations { Joining }
import ./state { database }

pub fn add_routes(edit router: http.Router<Text>) {
  router.write("POST /logout", log_out)

  // These hash a password, so they get a longer time limit.
  router.with(members.slow, group => {
    group.write("POST /join", join)
    group.write("POST /login", log_in)
    group.write("POST /password", change_password)
  })
}

// Says who is calling, and whose limit of open requests the call counts toward.
pub fn sign_in(request: http.SignInRequest) -> auth.SignIn<Text> {
  // This is read first, so that a token is never counted with those of a later password.
  state = database.state()
  members.identify_caller(request, database.members()).limit_by_tenant(player_id => {
    // A password change is the cure for a stolen token, so no other token can use up its limit.
    if request.without_body().path == "/password" and request.bearer() is some(token) {
      return "{player_id} token {codec.hex(token.hash()[..8])}"
    }

    // A player's tokens share a limit, but what an ended one still holds open isn't the player's.
    "{player_id} password {state.password_change_count(player_id)}"
  })
}

// server/members limits the rate of these two itself.
fn join(_: Anyone<NoLimit>, request: Request) -> Response {
  match settings.Given<Joining>.get() {
    :open => members.sign_up_by_name(request, database)
    :invited => join_by_invitation(request)
  }
}

fn join_by_invitation(request: Request) -> Response {
  // This comes first, so that only someone with a good code learns which names are taken.
  code_hash = invitations.code_hash_in(request)
  invitations.check_unused(database.state(), code_hash)

  login = members.login_in(request, "name")
  members.sign_up_and_log_in(request, login, database, (Draft { state, tx }, member) => {
    invitations.use_up(edit state, tx, code_hash)
    member.to_member().to_response()
  }) catch refusal {
    // Whoever took the name may have just done so with this code.
    if refusal.status == 409 { invitations.check_unused(database.state(), code_hash) }
    fail refusal
  }
}

fn log_in(_: Anyone<NoLimit>, request: Request) -> Response {
  members.log_in_by_name(request, database)
}

fn log_out(caller: SignedIn<Text>, request: Request) -> Response {
  members.log_out(request, caller, database)
}

fn change_password(caller: SignedIn<Text>, request: Request) {
  old_password = account.password_in(request, "old_password")
  new_password = account.password_in(request, "new_password")
  check_differs_from_name(caller, request)

  // This ends every session and begins a new one, whose token is never sent to anyone.
  _ = members.new_password(request, caller, old_password, new_password, database, (draft, _) => {
    player_id = draft.tx.user_id
    draft.state.password_changes.put(player_id, draft.state.password_change_count(player_id) + 1)
    http.json(200, `{}`)
  })
}

// This is the one rule for a password that server/members only applies at joining.
fn check_differs_from_name(caller: SignedIn<Text>, request: Request) {
  name = database.members().get(caller.id)?.name else panic("an account is never removed")

  // `text_in` refuses a NUL, which a password may have and a name can't.
  password = account.text_in(request, "new_password") catch error.Error { status: 400, .. } {
    return
  }

  if unicode.name_key(password) == unicode.name_key(name) {
    fail error.bad_request("Your password can't be your name.", code: "bad_password")
  }
}
