// The keeper's invitations. Only a code's hash is saved, so a copy of the data lets nobody join.
import error
import settings
import sha256
import server/account
import server/auth
import server/http { Request, Response, Staff }
import server/saved_state { Tx }
import server/verbs { Verbs }
import ./state { CodeHash, State, database }

// Whether a new player needs an invitation.
pub type Joining = open | invited

pub fn Joining.from_settings() -> Joining {
  // `settings.choice` would take an empty value for a missing one, and leave the circle open.
  word = Env.get("JOINING") else return :open
  Joining.from_name(word) else fail settings.invalid("JOINING", "it must be open or invited")
}

pub fn add_routes(edit router: http.Router<Text>) { router.write("POST /invitations", invite) }

fn invite(keeper: Staff<Text>, request: Request) -> Response {
  code = auth.new_token()
  database.write(request, keeper, (state, _) => {
    state.invitations.insert(code.hash, :unused)
    http.json(201, `{}`).with_token("invitation", code)
  })
}

// Returns the hash of the request's code. One that's missing or isn't text is just another bad one.
pub fn code_hash_in(request: Request) -> CodeHash {
  code = account.text_in(request, "invitation") catch error.Error { status: 400, .. } {
    fail bad_invitation()
  }

  sha256.sha256(code)
}

pub fn check_unused(state: State, code_hash: CodeHash) {
  if state.invitations.get(code_hash) != some(:unused) { fail bad_invitation() }
}

pub fn use_up(edit state: State, tx: Tx, code_hash: CodeHash) {
  claim succeeds == ((old state).invitations.row(code_hash) == some(:unused))
  claim if succeeds { state.invitations.row(code_hash) == some(:used(tx.user_id)) }

  check_unused(state, code_hash)
  state.invitations.put(code_hash, :used(tx.user_id))
}

fn bad_invitation() -> error.Error {
  error.forbidden("You need an unused invitation from the keeper.", code: "bad_invitation")
}
