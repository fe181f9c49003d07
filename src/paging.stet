// The query and the reply of a route that sends a list in pages.
import json { Json }
import server/http

pub type PageSize = Int where 1 <= it <= 100

// `from` is the previous page's `next`.
pub data PageQuery { from: Text = "", limit: PageSize = 50 }
pub PageQuery is http.Query

pub data Listing<T> { items: List<T>, next: Text? }
pub Listing<T: Json> is Json { writes_null = true }
