// Every result with its note, from the newest, a page at a time.
import fields
import extra/data_table { Query, ServerPage }
import server/backend { User }
import ../share/spelling { Search, Searchable }
import ../share/tally { Outcome }
import ./access
import ./account
import ./reports { Fit }
import ./rows { Report, ReportKey }
import ./state { State }

pub data LogEntry { id: Text, fit: Fit, mechanic: Text, outcome: Outcome, note: Text, at: Moment }

pub LogEntry is fields.Fields

// Each word is looked for in every note, so thousands would stall the server.
const most_search_words = 20

export query page(user: User, db: State, query: Query, only_mine: Bool) -> ServerPage<LogEntry> {
  var words = query.search_words()
  words.truncate(most_search_words)
  search = Search(words)
  outcomes = Set.of(query.filter_values("outcome"))
  var found = access.reports(db, user)
  found.retain(((key, report)) => {
    (not only_mine or key.2 == user.id)
      and (outcomes.is_empty() or outcomes.has(report.outcome.name))
      and (words.is_empty() or search.finds(LogEntry(db, key, report).searchable()))
  })

  found.sort_by(((_, report)) => -report.at.ms())
  entries = query.page_of(found).rows.map(((key, report)) => LogEntry(db, key, report))
  ServerPage { rows: entries, total: found.size, query }
}

fn LogEntry.new(db: State, key: ReportKey, report: Report) -> LogEntry {
  (car_id, part_id, mechanic_id) = key
  LogEntry {
    id: "{car_id}-{part_id}-{mechanic_id}",
    fit: reports.fit(db, car_id, part_id),
    mechanic: account.name_of(db, mechanic_id),
    outcome: report.outcome,
    note: report.note,
    at: report.at,
  }
}

fn LogEntry.searchable(self) -> Searchable {
  Searchable([@fit.car, @fit.part], text: "{@fit.car} {@fit.part} {@mechanic} {@note}")
}
