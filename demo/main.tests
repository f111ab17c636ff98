test "each style gives 26 letters with no shortfall or clash" {
  (title, style) = styles()[each(0..4)]
  var rng = random.new(each(1..=2))
  section = specimen(title, style, edit rng)
  expect section.count("<text ") == 26 and section.contains("Shortfalls: 0.")
  expect section.contains("signs: 0.")
}
