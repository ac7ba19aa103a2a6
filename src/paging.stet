// Every list is sent in pages of the same shape.
import json { Json }
import server/http
import server/store

pub type PageSize = Int where 1 <= it <= 200

// `from` is the `next` of the page before.
pub data Wanted is http.Query { from: Text = "", limit: PageSize = 50 }

data Listing<T> { items: List<T>, next: Text? }
Listing<T: Json> is Json { writes_null = true }

pub fn respond<T: Json + Owned>(take page: store.Page<T>) -> http.Response {
  http.json_of(200, Listing { items: page.items, next: page.next })
}
