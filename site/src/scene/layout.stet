// Where everything goes in a window of a given size, in CSS pixels. The ants march leftward, so
// that their words read from left to right.

// The style sheets change to their phone layout at this width too.
const narrow_width = 760

pub data Point { x: F64, y: F64 }
pub data Area { left: F64, top: F64, width: F64, height: F64 }

pub data Layout {
  width: F64,
  height: F64,
  pitch: F64,  // The distance from one place in the line to the next.
  ground: F64,
  nest_x: F64,
  front_x: F64,
  panel_top: F64,
  garden: Area,
}

pub fn Layout.new(
  window_width: Int,
  window_height: Int,
  is_over: Bool = false,
  is_daily: Bool = false,
) -> Layout {
  is_narrow = window_width < narrow_width
  width = max(F64(window_width), 280.0)
  pitch = if is_narrow {
    width / 11.3
  } else {
    min(width / 14.0, max(F64(window_height) / 8.0, 56.0))
  }

  ground = (if is_narrow { 136.0 } else { 100.0 }) + pitch * 2.0
  nest_x = if is_narrow { 13.0 } else { pitch * 0.85 }
  front_x = nest_x + pitch * (if is_narrow { 1.2 } else { 1.55 })

  panel_top = ground + 56.0
  target_line = if is_over and is_daily { 22.0 } else { 0.0 }
  top = panel_top + panel_height(window_width, is_over) + target_line
  height = max(F64(window_height), top + 220.0)
  left = nest_x + pitch * 0.5
  garden = Area { left, top, width: width - left - pitch * 0.4, height: height - top }
  Layout { width, height, pitch, ground, nest_x, front_x, panel_top, garden }
}

// The room that's left for the controls, or for the results once the game is over.
table panel_height(window_width: Int, is_over: Bool) -> F64 {
  0..=759    | false => 178.0
  0..=759    | true  => 250.0
  _          | false => 110.0
  760..=1099 | true  => 196.0
  _          | true  => 164.0
}

// A position counts places from the front of the line.
pub fn Layout.x_of(self, position: F64) -> F64 { @front_x + position * @pitch }
pub fn Layout.position_of(self, x: F64) -> F64 { (x - @front_x) / @pitch }

// The limit keeps a very wide window within the letters that a game has settled.
pub fn Layout.visible_ants(self) -> Int { (@position_of(@width) + 2.0).to_int_clamped(0, 60) }
