// What several routes read from a request.
import json { Json }
import server/http
import /src/bay { Words }

pub data Reason is Json { reason: Words }

pub type PageSize = Int where 1 <= it <= 200

// `from` is the `next` of the page before.
pub data Wanted is http.Query { from: Text = "", limit: PageSize = 50 }
