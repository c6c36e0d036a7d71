// How a route that lists rows reads a page of them.
import error
import server/db { Page, PageRequest }
import server/owned
import ./fields

// The query's `after`, and its `limit`, which is at most this.
pub type PageQuery = owned.Wanted<100>

// A page is only refused for its `after`, but the library's error doesn't name that field.
pub fn read<R: Owned>(
  query: PageQuery,
  fetch: fn(PageRequest) -> Page<R> fails error.Error,
) -> Page<R> {
  fetch(query.page()) catch error.Error { status: 400, .. } {
    fail fields.invalid("after", "has to be an earlier page's next")
  }
}
