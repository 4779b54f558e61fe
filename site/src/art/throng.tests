test "the crowd wobbles more and more before it teeters, and settles afterward" {
  expect [0, 89, 90, 144].map(age => unsteadiness(Foot { stance: :lifted, age })) == [0, 0, 2, 6]
  expect [0, 65, 130].map(age => unsteadiness(Foot { stance: :helpless, age })) == [10, 5, 0]
}
