// Signing up, logging in and out, and changing a password.
import error
import settings
import unicode
import server/account
import server/auth
import server/http { Anyone, NoLimit, Request, Response, SignedIn }
import server/members
import server/saved_state { Draft }
import server/verbs { Verbs }
import ./access
import ./invitations { Joining }
import ./open_requests
import ./state { database }

pub fn add_routes(edit router: http.Router<Text>) {
  router.write("POST /logout", log_out)

  // These hash a password, so they get a longer time limit.
  router.with(members.slow, group => {
    group.write("POST /join", join)
    group.write("POST /login", log_in)
    group.write("POST /password", change_password)
  })
}

// Says who is calling, and which allowance of open requests the call counts toward.
pub fn sign_in(request: http.SignInRequest) -> auth.SignIn<Text> {
  // This is read first, so that a token is never counted with those of a later password.
  state = database.state()
  members.identify_caller(request, database.members())
    .limit_by_tenant(player_id => open_requests.tenant_name(request, player_id, state))
}

// server/members limits the rate of these two itself.
fn join(_: Anyone<NoLimit>, request: Request) -> Response {
  match settings.Given<Joining>.get() {
    :open => members.sign_up_by_name(request, database)
    :invited => join_by_invitation(request)
  }
}

fn join_by_invitation(request: Request) -> Response {
  // This comes first, so that only someone with a good code learns which names are taken.
  code_hash = invitations.code_hash_in(request)
  invitations.check_unused(database.state(), code_hash)

  login = members.login_in(request, "name")
  members.sign_up_and_log_in(request, login, database, (Draft { state, tx }, member) => {
    invitations.use_up(edit state, tx, code_hash)
    member.to_member().to_response()
  }) catch refusal {
    // Whoever took the name may have just done so with this code.
    if refusal.status == 409 { invitations.check_unused(database.state(), code_hash) }
    fail refusal
  }
}

fn log_in(_: Anyone<NoLimit>, request: Request) -> Response {
  members.log_in_by_name(request, database)
}

fn log_out(caller: SignedIn<Text>, request: Request) -> Response {
  members.log_out(request, caller, database)
}

fn change_password(caller: SignedIn<Text>, request: Request) {
  old_password = account.password_in(request, "old_password")
  new_password = account.password_in(request, "new_password")
  check_differs_from_name(caller, request)

  // This ends every session. The library then begins a new one, and wants a response to put its
  // token in. That's dropped, so nobody ever has the token, and the caller gets a plain 204.
  _ = members.new_password(request, caller, old_password, new_password, database, (draft, _) => {
    draft.state.count_password_change(draft.tx.user_id)
    http.empty(204)
  })
}

// This is the one rule for a password that server/members only applies at joining.
fn check_differs_from_name(caller: SignedIn<Text>, request: Request) {
  name = access.name_of(database.members(), caller.id)

  // `text_in` refuses a NUL, which a password may have and a name can't.
  password = account.text_in(request, "new_password") catch error.Error { status: 400, .. } {
    return
  }

  if unicode.name_key(password) == unicode.name_key(name) {
    fail error.bad_request("Your password can't be your name.", code: "bad_password")
  }
}
