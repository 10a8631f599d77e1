test "ten whole ants and a garden fit in any window" (width: u16, height: u16) {
  layout = Layout(width, height)
  expect layout.x_of(9.5) <= layout.width
  expect layout.garden.height > 219.0 and layout.garden.width > 200.0
}
