import ../rules/barn { barn_after }

test "the village shows a feast or hunger for two months, and only in a challenge" {
  expect mood(none, 360) == :everyday and mood(Barn(), 0) == :everyday
  expect [360, 419, 420, 719].map(day => mood(barn_after([20]), day))
    == [:feasting, :feasting, :everyday, :everyday]
  expect mood(barn_after([19]), 360) == :hungry and mood(barn_after([19, 30]), 720) == :feasting
}
