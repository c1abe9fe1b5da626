test "claim and move are read in their long and short forms" {
  expect parse(each("claim 3 b", "c 3 B", "  CLAIM\t#3  b ")) == :act(:start(2, :b))
  expect parse(each("move 12 e", "m 12 e")) == :act(:move(11, :e))
}

expect parse(each("turn 1", "t 1")) == :act(:turn(0))
expect parse(each("rest 7", "r 7")) == :act(:rest(6))
expect parse(each("wait 999", "w 999")) == :act(:wait(999))
expect parse(each("wait", "w")) == :plain_wait
expect parse(each("book 3 a", "B #3 A")) == :book(2, none, :a)
expect parse(each("book 3 a d", "b 3 a d")) == :book(2, :a, :d)
expect parse(each("book 3", "b 3", "B #3")) == :book_anywhere(2)
expect parse(each("fit 3", "f 3")) == :fit(2)
expect parse(each("drop 3", "d 3")) == :drop(2)
expect parse(each("go", "g")) == :go
expect parse(each("look", "l", "", "  ")) == :look
expect parse(each("help", "h", "?", "help me")) == :help
expect parse(each("quit", "q")) == :quit

expect parse(each("flip 3", "quit now", "go 2", "é")) fails :unknown
expect parse(each("claim", "claim 3", "claim 3 a b")) fails :claim_usage
expect parse("move 3") fails :move_usage
expect parse("turn") fails :turn_usage
expect parse("rest 1 2") fails :rest_usage
expect parse(each("book", "book 3 b c d")) fails :book_usage
expect parse(each("fit", "fit 3 a")) fails :fit_usage
expect parse(each("drop", "drop 2 3")) fails :drop_usage
expect parse(each("b 13", "b a", "b 13 a", "b 13 f f", "d 0")) fails :bad_order
expect parse(each("b 3 f", "b 3 b f")) fails :bad_patch
expect parse(each("t 0", "t 13", "t a", "t #", "t -9223372036854775808")) fails :bad_order
expect parse(each("c 1 f", "m 1 1")) fails :bad_patch
expect parse(each("w 0", "w -1", "w 1000", "w 99999999999999999999", "w 1 2")) fails :bad_pause
