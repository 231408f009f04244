// Lists are sent a page at a time.
import json { Json }
import server/http
import server/store

pub type PageSize = Int where 1 <= it <= 500

pub data Wanted is http.Query { from: Text = "", limit: PageSize = 100 }

// `next` is the `from` that gets the following page, and is null on the last.
pub data Page<T> { results: List<T>, next: Text? }
pub Page<T: Json> is Json { writes_null = true }

pub fn Page.new<T: Owned>(take page: store.Page<T>) -> Page<T> {
  Page { results: page.items, next: page.next }
}
