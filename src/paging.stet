// Every list is sent a page at a time.
import server/http

pub type PageSize = Int where 1 <= it <= 200

pub const default_page_size: PageSize = 50

// `from` is the `next` of the page before.
pub data Paging is http.Query { from: Text = "", limit: PageSize = default_page_size }
