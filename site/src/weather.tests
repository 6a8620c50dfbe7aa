expect [0.0, 29.0, 31.0, 61.0, 331.0].map(spell_at) == [:fair, :fair, :breeze, :gale, :fair]
expect at(70.0).air().spray == 10_000 and at(10.0).air().spray < 300

test "the weather never changes at a stroke" {
  for tenth in 0..4000 {
    change = at(F64(tenth + 1) / 10.0) - at(F64(tenth) / 10.0)
    expect [change.cloud, change.wind, change.rain, change.fog].all(part => part.abs() < 0.03)
  }
}

expect [0.0, 95.0].map(spell_after) == [:breeze, :rain]
