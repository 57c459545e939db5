// Every list is sent a page at a time.
import json { Json }
import server/http

pub type PageSize = Int where 1 <= it <= 100

// `from` is the previous page's `next`.
pub data Paging { from: Text = "", limit: PageSize = 50 }
pub Paging is http.Query

pub data Page<Item> { items: List<Item>, next: Text? }
pub Page<Item: Json> is Json { writes_null = true }
