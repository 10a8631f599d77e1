import ../rules/game

test "ten whole ants and a garden fit in any window" (width: u16, height: u16) {
  layout = Layout(width, height)
  expect layout.x_of(9.5) <= layout.width
  expect layout.garden.height > 219.0 and layout.garden.width > 200.0
}

// A tap can land one place past the last ant that's drawn.
test "no window shows an ant whose letter isn't settled" (height: u16) {
  visible = Layout(each(320, 1280, 65_535), height).visible_ants()
  expect visible < game.lookahead
}
