test "the demo's country gets two outlying insets and one for its capital" {
  features = country.features()
  layout = insets.arrange(features, Frame { width: 900.0, height: 600.0 }, 3)
  expect layout.insets.map(inset => inset.reason is :crowded) == [false, false, true]
  expect layout.enlargement > 3.0 and layout.omitted.is_empty()
  expect draw(layout, features).text().count("<svg") == 5
}
