// Every list is sent in pages. A client passes one page's `next` as `from`, until it's null.
import json { Json }
import server/http

pub type PageSize = Int where 1 <= it <= 200
pub data Wanted is http.Query { from: Text = "", limit: PageSize = 50 }

// Reads the cursor of a list of units. As in every list, a bad cursor gets the first page.
pub fn Wanted.first_serial(self) -> Int { @from.to_int() else 0 }

pub data Page<T> { items: List<T>, next: Text? }
pub Page<T: Json> is Json { writes_null = true }
