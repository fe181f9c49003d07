// The query and the reply of a route that sends a list, a portion at a time. The store calls a
// portion a page, but everywhere else in this program a page is a moth's notes.
import json { Json }
import server/http
import server/store

pub type ListLimit = Int where 1 <= it <= 100

// `from` is the previous reply's `next`.
pub data ListQuery { from: Text = "", limit: ListLimit = 50 }
pub ListQuery is http.Query

// One portion of a list. `next` is none if it's the last.
pub data Listing<T> { items: List<T>, next: Text? }
pub Listing<T: Json> is Json { writes_null = true }

pub fn listing_of<T: Owned>(take portion: store.Page<T>) -> Listing<T> {
  Listing { items: portion.items, next: portion.next }
}

// The same portion of the list, with these in place of its items.
pub fn Listing.with_items<T, U>(self, take items: List<U>) -> Listing<U> {
  Listing { items, next: @next }
}
