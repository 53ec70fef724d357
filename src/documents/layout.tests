// Cells such as "1100 mm\nsingle-lane" count on the line break to keep their column narrow.
test "the style keeps the line breaks in every cell" {
  rules = style.text().lines().filter(rule => rule.contains("white-space"))
  expect rules.any(rule => rule.trim().starts_with("td \{"))
  for rule in rules { expect rule.contains("white-space: pre") }
}
