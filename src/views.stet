// The parts of requests and replies that several routes share.
import json { Json }
import time
import server/http
import ./rights { Term, last_day }

// `until` is the last day, and is null if there's no end.
pub data TermView { repository: Text, permission: Text, until: time.Date? }
pub TermView is Json { writes_null = true }

pub fn term_views(terms: [Term]) -> List<TermView> {
  terms.map(term => TermView {
    repository: term.right.repository,
    permission: term.right.permission,
    until: last_day(term.end),
  })
}

pub type PageSize = Int where 1 <= it <= 1_000

// `from` is the `next` of the page before.
pub data Paging is http.Query { from: Text = "", limit: PageSize = 100 }
