test "the demo's country gets two outlying insets and one for its capital" {
  features = country.features()
  layout = insets.arrange(features, frame, 3, panels: panels)
  expect layout.insets.map(inset => inset.reason is :crowded) == [false, false, true]
  expect layout.enlargement > 3.0 and layout.omitted.is_empty()
  expect draw(layout, features).text().count("<svg") == 5
}

test "the demo draws its title and its legend in their boxes" {
  features = country.features()
  layout = insets.arrange(features, frame, 3, panels: panels)
  svg = draw(layout, features).text()
  expect svg.contains("An Invented Country") and svg.contains("Crowded patch")
  expect layout.panels.size == 2 and layout.panels.all(box => svg.contains(card(box).text()))
  expect svg.contains("translate({layout.panels[1].min_x} {layout.panels[1].min_y})")
}
