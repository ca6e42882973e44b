// Parses the lines that clients send. README.md lists the commands.
import ./names { FunctionName }
import ./rejection { Rejection }
import ./samples { Count, FunctionId, Measure, Period, ReleaseName, Requests, Sample, Window }

pub const max_line_size = 16 << 10

type LineCount = Int where 0 <= it <= 100_000
type RowLimit = Int where 1 <= it <= 1_000

pub type Query =
  | releases
  | top(release: ReleaseName, measure: Measure, limit: RowLimit)
  | tree(release: ReleaseName, limit: RowLimit, function: FunctionName?)
  | callers(release: ReleaseName, limit: RowLimit, function: FunctionName)
  | diff(before: ReleaseName, after: ReleaseName, measure: Measure, limit: RowLimit)
  | regressions(before: ReleaseName, after: ReleaseName, measure: Measure, limit: RowLimit)

pub data BatchHeader {
  release: ReleaseName,
  period: Period,
  window: Window,
  lines: LineCount,
  requests: Requests?,
}

// The first line of a request. `lines` says how many more belong to it.
pub type Request =
  | names(lines: LineCount)
  | batch(BatchHeader)
  | drop(release: ReleaseName)
  | query(Query)

pub fn parse_request(line: [u8]) -> Request {
  text = line.utf8() else fail Rejection.bad_request
  words = text.split(' ').list()
  match words[..] {
    ["NAMES", lines] => :names(parse_line_count(lines))
    ["BATCH", release, period, window, lines, ..] if words.size <= 6 => :batch(BatchHeader {
      release: parse_release(release),
      period: Period.of(parse_number(period)) else fail Rejection.bad_number,
      window: Window.of(parse_number(window)) else fail Rejection.bad_number,
      lines: parse_line_count(lines),
      requests: words.get(5).map(word => parse_request_count(word)),
    })
    ["DROP", release] => :drop(parse_release(release))
    ["RELEASES"] => :query(:releases)
    ["TOP", release, measure, limit] =>
      :query(:top(parse_release(release), parse_measure(measure), parse_row_limit(limit)))
    ["TREE", release, limit, ..] => {
      function = if words.size > 3 { some(parse_name(words[3..].join(" "))) } else { none }
      :query(:tree(parse_release(release), parse_row_limit(limit), function))
    }
    ["CALLERS", release, limit, _, ..] => {
      function = parse_name(words[3..].join(" "))  // A name may have spaces.
      :query(:callers(parse_release(release), parse_row_limit(limit), function))
    }
    ["DIFF", before, after, measure, limit] => :query(
      :diff(
        parse_release(before),
        parse_release(after),
        parse_measure(measure),
        parse_row_limit(limit),
      )
    )
    ["REGRESSIONS", before, after, measure, limit] => :query(
      :regressions(
        parse_release(before),
        parse_release(after),
        parse_measure(measure),
        parse_row_limit(limit),
      )
    )
    else => fail Rejection.bad_request
  }
}

pub fn parse_name(line: [u8]) -> FunctionName {
  text = line.utf8() else fail Rejection.bad_name
  FunctionName.of(text) else fail Rejection.bad_name
}

// Reads a count and then a stack, as in "12 0 4 7", from a sender that has sent `name_count` names.
pub fn parse_sample(line: [u8], name_count: Size) -> Sample {
  (first, rest) = line.cut(' ')
  count = Count.of(parse_number(first)) else fail Rejection.bad_number
  ids = rest else fail Rejection.bad_stack
  var stack = List<FunctionId>()
  for word in ids.split(' ') {
    if stack.size == samples.max_depth { fail Rejection.bad_stack }
    id = parse_number(word)
    if id >= name_count { fail Rejection.bad_id }
    stack.push(u32(id))
  }

  Sample { count, stack }
}

fn parse_number(word: [u8]) -> Int { word.parse_digits(10) else fail Rejection.bad_number }

fn parse_line_count(word: Str) -> LineCount {
  LineCount.of(parse_number(word)) else fail Rejection.bad_number
}

fn parse_request_count(word: Str) -> Requests {
  Requests.of(parse_number(word)) else fail Rejection.bad_number
}

fn parse_row_limit(word: Str) -> RowLimit {
  RowLimit.of(parse_number(word)) else fail Rejection.bad_number
}

fn parse_measure(word: Str) -> Measure { Measure.from_name(word) else fail Rejection.bad_measure }

fn parse_release(word: Str) -> ReleaseName { ReleaseName.of(word) else fail Rejection.bad_release }
