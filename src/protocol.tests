test "a sample is read at the edges of its limits, and refused past them" {
  expect parse_sample("1 0 2", 3) == Sample { count: 1, stack: [0, 2] }
  expect parse_sample("1000000000{" 0".repeat(1024)}", 1)
    == Sample { count: 1_000_000_000, stack: List.filled(1024, u32(0)) }
  expect parse_sample("{each("0", "1000000001", "18446744073709551617")} 0", 1) fails :bad_number
  expect parse_sample(each("1 ", "1  0", "1 +0"), 1) fails :bad_number

  // The second is 0 in its low 32 bits.
  expect parse_sample(each("1 3", "1 4294967296"), 3) fails :bad_id
}

test "a first line is read at the edges of its limits, and refused past them" {
  longest = "v".repeat(128)
  expect parse_request("BATCH {longest} 10000000 86400000 100000") == :batch(BatchHeader {
    release: longest,
    period: 10_000_000,
    window: 86_400_000,
    lines: 100_000,
    requests: none,
  })

  expect parse_request("BATCH {longest}v 1 1 0") fails :bad_release
  expect parse_request(
    each("BATCH v1 10000001 1 0", "BATCH v1 1 86400001 0", "TREE v1 0")
  ) fails :bad_number
}

test "a batch may end with a count of requests, and with nothing else" {
  count = each(0, 1, 1_000_000_000)
  expect parse_request("BATCH v1 2 3 4 {count}")
    == :batch(BatchHeader { release: "v1", period: 2, window: 3, lines: 4, requests: count })
  word = each("1000000001", "18446744073709551617", "-1", "-0", "+1", "1.0", "many", "")
  expect parse_request("BATCH v1 2 3 4 {word}") fails :bad_number
  expect parse_request("BATCH v1 2 3 4 {word} 1") fails :bad_request
}

test "TREE reads a name as CALLERS does" {
  name = each("f", " operator  new ", "f".repeat(4_096))
  expect parse_request("TREE v1 9 {name}") is :query(:tree(_, 9, some(said))) and said == name
  expect parse_request("TREE v1 9") is :query(:tree(_, 9, none))
  bad = each("", "<root>", "a\tb", "f".repeat(4_097))
  expect parse_request("{each("TREE", "CALLERS")} v1 {each(0, 9)} {bad}") fails :bad_name
}

test "a line has to be UTF-8" {
  expect parse_name([0x66, 0xff]) fails :bad_name
  expect parse_request(concat(["CALLERS v1 9 ", [0xff]])) fails :bad_request
  expect parse_name("é".repeat(2048)).size == 4_096
}
