// The keeper's invitations. Only a code's hash is saved, so a copy of the data lets nobody join.
import server/auth
import server/http { Request, Response, Staff }
import server/verbs { Verbs }
import ./state { database }

pub fn add_routes(edit router: http.Router<Text>) { router.write("POST /invitations", invite) }

fn invite(keeper: Staff<Text>, request: Request) -> Response {
  code = auth.new_token()
  database.write(request, keeper, (state, _) => {
    state.invitations.insert(code.hash, :unused)
    http.json(201, `{}`).with_token("invitation", code)
  })
}
