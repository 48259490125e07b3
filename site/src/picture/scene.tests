test "her face in the morning softens at five hours of sleep, and again at seven" {
  expect [0, 1, 299, 300, 419, 420, 600].map(sleep => face_with(review.opinion(sleep)))
    == [:outraged, :outraged, :outraged, :stern, :stern, :blissful, :blissful]
}
