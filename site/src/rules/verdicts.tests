import ./helpers { input }

test "an input is on time, guessed right, guessed wrong or missing" {
  verdicts = judge(Feed([input("A", 0), input("A", 3), input("B", 4), none]))
  expect verdicts == [:on_time, :guessed_right, :guessed_wrong("A"), :missing]
}

test "before anything has arrived, the guess is that no button is held" {
  expect judge(Feed([input("", 2), input("A", 2)])) == [:guessed_right, :guessed_wrong("")]
}

test "inputs that arrive together were all guessed without each other" {
  verdicts = judge(Feed([input("A", 0), input("B", 5), input("B", 5), input("A", 5)]))
  expect verdicts == [:on_time, :guessed_wrong("A"), :guessed_wrong("A"), :guessed_right]
}
