import ./fixtures { after, kitchen_with, medium }

fn told(order: Order, actions: [Action]) -> List<Text> {
  var kitchen = kitchen_with([order, medium]), lines = List<Text>()
  for action in actions {
    next = after(kitchen, [action])
    lines.append(tell(kitchen, action, next))
    kitchen = next
  }

  lines
}

test "the events tell of a perfect steak, and of a diner who leaves" {
  expect told(medium, [
    :start(0, :b),
    :wait(99),
    :wait(7),
    :turn(0),
    :wait(10),
    :rest(0),
    :wait(30),
  ])
    == [
      "[  0] You claim #1 and lay it on B.",
      "[ 13] You turn #1.",
      "[ 25] You rest #1 at 50: perfect! Tip: $16.",
      "[ 44] There's no time left to cook #2, and the diner leaves.",
    ]
}

test "each flaw of a served steak is named" {
  smoked = Order { ..medium, wish: :smoked }
  expect told(smoked, [:wait(99), :start(0, :b), :move(0, :a), :wait(7), :rest(0)]) == [
    "[  0] Remy claims #1 and lays it on B.",
    "[  6] Remy moves #1 to A.",
    "[ 16] Remy rests #1 at 42: underdone, lopsided, not smoked. Tip: $2 of $16.",
  ]
  expect told(medium, [:start(0, :a), :wait(99), :wait(20), :rest(0)]).last()
    == "[ 26] You rest #1 at 78: so overdone that it's sent back. Fine: $5."
}

test "a fine is put down to the right cook, for the right reason" {
  expect told(medium, [:wait(99), :start(0, :a), :wait(99)]).last()
    == "[ 61] #1 is overdue, and the diner walks out. Remy loses $5."
  expect told(medium, [:start(0, :a), :wait(99), :rest(0)]).last()
    == "[  6] You rest #1 at 18: so underdone that it's sent back. Fine: $5."
}

test "the player is told when the computer takes a patch that they need" {
  seared = Order { ..medium, wish: :seared }
  expect told(seared, [:start(0, :b), :start(1, :a)]).last()
    == "[  0] You needed that patch for #1, and Remy knows it."
  expect told(seared, [:start(0, :b), :start(1, :c)]).size == 2
}

test "a patch isn't called hogged while another of its heat is free, or if the player takes it" {
  smoked = Order { ..medium, wish: :smoked }
  expect told(smoked, [:start(0, :b), :start(1, :d)]).size == 2
  seared = Order { ..medium, wish: :seared }
  expect told(seared, [:start(0, :b), :wait(99), :move(0, :a)]).size == 2
}

test "a patch isn't called hogged when the computer's move frees another patch of that heat" {
  smoked = Order { ..medium, wish: :smoked }
  expect told(smoked, [:start(0, :b), :start(1, :d), :wait(1), :move(1, :e)]).last()
    == "[  6] Remy moves #2 to E."
}

test "diners who leave during one wait are told in the order of time" {
  expect told(medium, [:start(0, :a), :wait(99), :wait(99)])[1..] == [
    "[ 44] There's no time left to cook #2, and the diner leaves.",
    "[ 61] #1 is overdue, and the diner walks out. You lose $5.",
  ]
}

test "the ending tells of a loss, a win and a draw" {
  fresh = kitchen_with([medium])
  expect ending(after(fresh, [:start(0, :a), :wait(99), :wait(99)]))[2..]
    == ["You   -$5  (#1 -$5)", "Remy   $0", "Remy wins. You do the dishes."]
  expect ending(after(fresh, [:wait(99), :start(0, :a), :wait(99)]))[4].starts_with("You win!")
  expect ending(after(fresh, [:wait(99), :wait(99)]))[4].starts_with("It's a draw.")
}
