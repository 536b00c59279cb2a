// The parts of requests and replies that several routes share.
import json { Json }
import time
import server/http
import ./rights { Right, Term, end_of, last_day }

// `until` is the last day, and is null if there's no end.
pub data TermView { repository: Text, permission: Text, until: time.Date? }
pub TermView is Json { writes_null = true }

pub spec fn TermView.is_of(self, right: Right) -> Bool {
  @repository == right.repository and @permission == right.permission
}

pub spec fn shows(views: [TermView], terms: [Term]) -> Bool {
  views.size == terms.size and every at, term in terms {
    views[at].is_of(term.right) and end_of(views[at].until) == term.end
  }
}

pub fn term_views(terms: [Term]) -> List<TermView> {
  claim shows(result, terms)

  terms.map(term => TermView {
    repository: term.right.repository,
    permission: term.right.permission,
    until: last_day(term.end),
  })
}

pub type PageSize = Int where 1 <= it <= 1_000

// `from` is the `next` of the page before.
pub data Paging is http.Query { from: Text = "", limit: PageSize = 100 }
