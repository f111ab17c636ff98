test "each style gives 26 letters with no shortfall" {
  (title, style) = styles()[each(0..4)]
  var rng = random.new(each(1..=2))
  section = specimen(title, style, edit rng)
  expect section.count("<text ") == 26 and section.contains("Shortfalls: 0.")
}

test "in each style, at least 38 of 40 seeds give no shortfall" {
  set_time_limit(120s)
  (_, style) = styles()[each(0..4)]
  var distinct = 0
  for seed in 1..=40 {
    var rng = random.new(seed), alphabet = Alphabet.new(style, edit rng)
    if alphabet.extend(letters(), edit rng).is_empty() { distinct += 1 }
  }

  expect distinct >= 38
}
