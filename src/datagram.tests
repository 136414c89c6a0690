expect parse_header("REPORT bot-7 41 1700 3")
  == Header { player: "bot-7", build: 41, run: 1700, number: 3 }

test "a header needs a name, a build, and a positive run and number" {
  words = each("a 1 1", "a 1 1 1 1", "a -1 1 1", "a 1 0 1", "a 1 1 0", "a v2 1 1")
  expect parse_header("REPORT {words}") is none
  expect parse_header("REPORT {"a".repeat(65)} 1 1 1") is none
  expect parse_header("REPORT a\0b 1 1 1") is none
}

test "any report reads back the same" (report: Report) {
  event = match report.event {
    :at => "at"
    :spawn => "spawn"
    :incident(kind) => kind.name
  }

  line = "{report.time} {event} {report.point.x} {report.point.y} {report.point.z}"
  expect parse_reports("{line}\r\n{line}\n") == [report, report]
}

test "one bad line spoils the whole datagram" {
  line = each("5 stukc 0 0 0", "-5 at 0 0 0", "5 at 0 0", "5 at 0 0 100000001", "5 at 0 0 NaN")
  expect parse_reports("0 at 0 0 0\n{line}") fails :malformed
}

expect parse_reports("") fails :malformed
expect parse_reports([0xff]) fails :malformed
