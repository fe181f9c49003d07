// Signing up, logging in and logging out.
import settings
import server/http { Anyone, NoLimit, Request, Response, SignedIn }
import server/members
import server/saved_state { Draft }
import server/verbs { Verbs }
import ./invitations { Joining }
import ./state { database }

pub fn add_routes(edit router: http.Router<Text>) {
  router.write("POST /logout", log_out)

  // These hash a password, so they get a longer time limit.
  router.with(members.slow, group => {
    group.write("POST /join", join)
    group.write("POST /login", log_in)
  })
}

// server/members limits the rate of these two itself.
fn join(_: Anyone<NoLimit>, request: Request) -> Response {
  match settings.Given<Joining>.get() {
    :open => members.sign_up_by_name(request, database)
    :invited => join_by_invitation(request)
  }
}

fn join_by_invitation(request: Request) -> Response {
  // This comes first, so that only someone with a good code learns which names are taken.
  code_hash = invitations.code_hash_in(request)
  invitations.check_unused(database.state(), code_hash)

  login = members.login_in(request, "name")
  members.sign_up_and_log_in(request, login, database, (Draft { state, tx }, member) => {
    invitations.use_up(edit state, tx, code_hash)
    member.to_member().to_response()
  }) catch refusal {
    // Whoever took the name may have just done so with this code.
    if refusal.status == 409 { invitations.check_unused(database.state(), code_hash) }
    fail refusal
  }
}

fn log_in(_: Anyone<NoLimit>, request: Request) -> Response {
  members.log_in_by_name(request, database)
}

fn log_out(caller: SignedIn<Text>, request: Request) -> Response {
  members.log_out(request, caller, database)
}
