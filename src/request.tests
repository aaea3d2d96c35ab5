expect parse_join("join duel 2") == Join { name: "duel", players: 2 }
expect parse_join("join {"n".repeat(64)} 16") is not none

test "a bad join is rejected" {
  line = each("", "join duel", "join duel 0", "join duel 17", "join duel -2", "join a\tb 2")
  expect parse_join(line) is none
  expect parse_join("join {"n".repeat(65)} 2") is none
}
