// Every list is sent in pages.
import json { Json }
import server/http
import server/store

pub type PageSize = Int where 1 <= it <= 500

// `cursor` is the previous page's `next`.
pub data Wanted is http.Query { cursor: Text = "", limit: PageSize = 100 }

pub data Page<T: Owned> { items: List<T>, next: Text? }
pub Page<T: Json> is Json { writes_null = true }

pub fn Page.of(take page: store.Page<T>) -> Page<T> { Page { items: page.items, next: page.next } }
