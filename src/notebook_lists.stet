// Which moths are in one reply of a notebook's list, with or without a search, and where the next
// reply goes on from.
import server/http
import ./access { Viewer }
import ./genetics { Sex }
import ./lists { Listing, listing_of }
import ./notebook { Sighting }
import ./numbering { number_at, position_of }
import ./search { Candidate, Filter }
import ./sightings
import ./species { Species }
import ./state { MothTable, Number, State }
import ./traits { Trait }

// A page takes far more work than another list's item does.
pub type NotebookLimit = Int where 1 <= it <= 10

pub data NotebookQuery {
  from: Text = "",
  limit: NotebookLimit = 10,
  sex: Sex?,
  shows: Text?,
  must_carry: Text?,
  could_carry: Text?,
}

// An empty filter is refused, and isn't taken for one that was left out.
pub NotebookQuery is http.Query { null_is_none = false }

fn NotebookQuery.filter(self, of: Species) -> Filter {
  Filter {
    sex: @sex,
    shows: traits_in(of, "shows", @shows),
    must_carry: traits_in(of, "must_carry", @must_carry),
    could_carry: traits_in(of, "could_carry", @could_carry),
  }
}

// Repeats are dropped, so that a long list is no more work than a short one.
fn traits_in(of: Species, field: Str, given: Text?) -> List<Trait> {
  Set.of(traits.parse(of, field, given else return [])).keys()
}

// Returns the moths' numbers, newest first. The two ways to choose them are given just the one
// table, for the sake of secrecy.stet's proof.
pub fn choose_moths(
  state: State,
  viewer: Viewer,
  of: Species,
  query: NotebookQuery,
) -> Listing<Number> {
  filter = query.filter(of)
  if filter == Filter {} {
    newest(state.moths, viewer, of, query)
  } else {
    matching(state.moths, viewer, of, sightings.read(state, viewer, of), filter, query)
  }
}

fn newest(
  all_moths: MothTable,
  viewer: Viewer,
  of: Species,
  query: NotebookQuery,
) -> Listing<Number> {
  rows = all_moths.all().under((viewer.id(), of.name)).reversed()
  listing_of(rows.page(query.from, query.limit, ((_, _, number), _) => some(Number(number))))
}

// `next` comes after the last moth that was examined, whether or not that one matched.
fn matching(
  all_moths: MothTable,
  viewer: Viewer,
  of: Species,
  seen: [Sighting],
  filter: Filter,
  query: NotebookQuery,
) -> Listing<Number> {
  rows = all_moths.all().under((viewer.id(), of.name)).reversed()
  candidates = rows.page(query.from, seen.size, ((_, _, number), stored) => {
    some(Candidate { moth: position_of(number), sex: viewer.open(stored).sex })
  })

  found = search.find(of, seen, filter, candidates.items, query.limit, search.work_per_reply)
  last = candidates.items[..found.examined].last()
  Listing {
    items: found.moths.map(moth => number_at(moth)),
    next: if last is some(it) {
      cursor_after(all_moths, viewer, of, number_at(it.moth))
    } else {
      none
    },
  }
}

// Returns none after the oldest moth. Only the store can write a cursor, so this asks it for a
// portion that has just the one moth.
fn cursor_after(all_moths: MothTable, viewer: Viewer, of: Species, number: Number) -> Text? {
  rows = all_moths.all().under((viewer.id(), of.name)).through(viewer.key(of.name, number))
  rows.reversed().page("", 1, (_, _) => some(number)).next
}
