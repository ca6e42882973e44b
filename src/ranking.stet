// Picks the rows of a report, without holding a copy of every function's name at once.

pub data Row { numbers: List<i128>, name: Text }

data Entry { score: i128, row: Row }

pub type Ranking { limit: Size, best: List<Entry> = [] }

pub fn Ranking.new(limit: Size) -> Ranking { Ranking { limit } }

// A row whose score isn't positive has nothing to report, and is left out.
pub fn Ranking.offer(edit self, score: i128, numbers: [i128], name: Str) {
  if score <= 0 { return }
  @best.push(Entry { score, row: Row { numbers, name } })
  if @best.size > 2 * @limit { @trim() }
}

// Returns the highest scores first, and ties in order of name.
pub fn Ranking.finish(take self) -> List<Row> {
  @trim()
  @best.map(entry => entry.row)
}

fn Ranking.trim(edit self) {
  @best.sort_by(entry => (-entry.score, entry.row.name[..]))
  @best.truncate(@limit)
}
