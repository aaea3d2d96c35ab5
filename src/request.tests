expect parse_join("join duel 2") == Join { name: "duel", players: 2 }
expect parse_join("join {"n".repeat(64)} 16") is not none

test "a bad join is rejected" {
  line = each("", "join duel", "join duel 0", "join duel 17", "join duel -2", "join a\tb 2")
  expect parse_join(line) is none
  expect parse_join("join {"n".repeat(65)} 2") is none
}

expect parse_rejoin("rejoin {"aB".repeat(16)}") == List.filled(16, u8(0xab))
expect parse_rejoin("rejoin {"a".repeat(each(0, 30, 31, 33, 34))}") is none
expect parse_rejoin("rejoin {"x".repeat(32)}") is none

expect parse("do 7  say  héllo ") == :command(7, Frozen.of(" say  héllo "))
expect parse("do 7 {"x".repeat(1024)}") is not none
expect parse("do 7 {"x".repeat(1025)}") is none

expect parse(each("do 7", "do 7 ", "do -1 x", "do 99999999999999999999 x", "do 7 a\rleft 0"))
  is none

expect parse("sum 3 {"aB".repeat(32)}") == :sum(3, [0xab; 32])
expect parse("sum 3 {"ab".repeat(each(0, 31, 33))}") is none
expect parse("sum 3 {"xy".repeat(32)}") is none

expect parse("parts 3 32 16{" x".repeat(16)}") is some(:parts(3, Span { first: 32, size: 16 }, _))
expect parse("parts 3 32 16{" x".repeat(each(0, 15, 17))}") is none

expect parse_upload("snapshot 3 8388608") == Upload { turn: 3, size: 8 << 20 }
expect parse_upload("snapshot 3 8388609") is none

test "no line makes the parsers panic" (line: List<u8>) {
  _ = parse(line)
  _ = parse_join(line)
  _ = parse_rejoin(line)
  _ = parse_upload(line)
}
