// Picks the rows of a report, without holding a copy of every function's name at once.

// `score` is what a row is ranked by, in the reports that rank them.
pub data Row { numbers: List<i128>, name: Text, score: i128 = 0 }

pub type Ranking { pub readonly limit: Size, pub readonly best: List<Row> = [] }

// These rows include the one with this name and score, unless `limit` of them score as much.
pub spec fn covers(rows: [Row], limit: Int, name: Str, score: Int) -> Bool {
  rows.any(row => row.name == name and row.score == score)
    or rows.count(row => row.score >= score) >= limit
}

pub spec fn covers_all(now: [Row], was: [Row], limit: Int) -> Bool {
  every name: Text {
    every score: i128 {
      if covers(was, limit, name, score) { covers(now, limit, name, score) }
    }
  }
}

pub spec fn rows_named(rows: [Row], name: Str) -> Int { rows.count(row => row.name == name) }

// Highest scores first, and ties in order of name.
pub spec fn is_ranked(rows: [Row]) -> Bool {
  every at in 1..rows.size {
    rows[at - 1].score > rows[at].score
      or (rows[at - 1].score == rows[at].score and rows[at - 1].name <= rows[at].name)
  }
}

pub fn Ranking.new(limit: Size) -> Ranking { Ranking { limit } }

// A row whose score isn't positive has nothing to report, and is left out.
pub fn Ranking.offer(edit self, score: i128, numbers: [i128], name: Str) {
  claim @limit == old @limit
  claim every row in @best {
    (old @best).has(row)
      or (score > 0 and row.score == score and row.numbers == numbers and row.name == name)
  }

  claim every other: Text {
    rows_named(@best, other) <= rows_named(old @best, other) + Int(other == name)
  }

  claim if score > 0 { covers(@best, @limit, name, score) }
  claim covers_all(@best, old @best, @limit)

  if score <= 0 { return }
  @best.push(Row { numbers, name, score })
  if @best.size > 2 * @limit { @trim() }
}

pub fn Ranking.finish(take self) -> List<Row> {
  claim result.size <= old @limit and is_ranked(result)
  claim every row in result { (old @best).has(row) }
  claim every name: Text { rows_named(result, name) <= rows_named(old @best, name) }
  claim covers_all(result, old @best, old @limit)

  @trim()
  @best
}

fn Ranking.trim(edit self) {
  claim @limit == old @limit and @best.size <= @limit and is_ranked(@best)
  claim every row in @best { (old @best).has(row) }
  claim every name: Text { rows_named(@best, name) <= rows_named(old @best, name) }
  claim covers_all(@best, old @best, @limit)

  @best.sort_by(row => (-row.score, row.name[..]))
  prove every name: Text {
    every score: i128 {
      if covers(old @best, @limit, name, score) {
        covers(@best[..min(@limit, @best.size)], @limit, name, score)
      }
    }
  } by {
    start_covers(@best, @limit, name, score)
  }

  @best.truncate(@limit)
}

// Cutting ranked rows short loses none that deserve a place.
proof fn start_covers(rows: [Row], limit: Size, name: Str, score: Int) {
  require every j in 0..rows.size {
    every i in 0..j { rows[i].score >= rows[j].score }
  }

  require covers(rows, limit, name, score)
  claim covers(rows[..min(limit, rows.size)], limit, name, score)
}
