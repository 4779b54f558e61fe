import ./rules/stairs { concourse }

test "the coin rings lower on each step" {
  step = each(1..=concourse)
  expect notes(:ring(step), false)[0].pitch < notes(:ring(step - 1), false)[0].pitch
}

expect notes(:ring(8), false)[0].pitch == 1046.5
expect notes(:ring(8), true)[0].pitch == 523.25
