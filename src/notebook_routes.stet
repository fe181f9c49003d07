// The routes for a player's notebook, which has a page for each moth that they've seen.
import server/http { Request, SignedIn }
import server/verbs { Verbs }
import ./access { Viewer }
import ./lists { Listing }
import ./notebook_lists { NotebookQuery }
import ./notebook_pages { Page, pages }
import ./state { State, database }

pub fn add_routes(edit router: http.Router<Text>) {
  router.read("GET /species/:species/notebook", list)
  router.read("GET /species/:species/notebook/:number", show)
}

// The newest come first.
fn list(
  caller: SignedIn<Text>,
  request: Request,
  species: Str,
  query: NotebookQuery,
) -> Listing<Page> {
  database.read(request, state => listing(state, access.viewer_for(caller), species, query))
}

pub fn listing(state: State, viewer: Viewer, species: Str, query: NotebookQuery) -> Listing<Page> {
  of = state.species_named(species)
  numbers = notebook_lists.choose_moths(state, viewer, of, query)
  numbers.with_items(pages(state, viewer, of, numbers.items))
}

fn show(caller: SignedIn<Text>, request: Request, species: Str, number: Int) -> Page {
  database.read(request, state => look_up(state, access.viewer_for(caller), species, number))
}

pub fn look_up(state: State, viewer: Viewer, species: Str, number: Int) -> Page {
  of = state.species_named(species)
  _ = viewer.moth(state, of.name, number)  // This fails unless they have such a moth.
  pages(state, viewer, of, [number])[0]
}
