// Draws what grows in one chamber: a puff of fungus for each leaf, and a mushroom for each word.
// The origin is the middle of the floor.
import browser
import math { pi }
import ./chambers { heap_size }
import ./shapes { blade, disc, fade, glow, oval }

// Past these, a run gets larger puffs and shows only its latest mushrooms, to keep frames quick.
const most_puffs = 120
const most_mushrooms = 16

// Stepping by the golden ratio spreads any number of things evenly from 0 to 1.
fn spread(index: Int) -> F64 { (0.5 + F64(index) * 0.618034).floor_mod(1.0) }

// `grown` counts the leaves that have been added to the heap, and is a fraction while one swells.
pub fn paint(pen: CanvasRenderingContext2D, words: [Text], grown: F64, hue: Int, clock: F64) {
  heap = heap_size(grown)
  var leaves = 0
  for i, word in words {
    leaves += word.size
    if i < words.size - most_mushrooms { continue }
    growth = ((grown - F64(leaves)) / 2.0 + 1.0).clamp(0.0, 1.0)
    size = growth * (0.5 + F64(word.size) * 0.06) * (1.0 + heap / 260.0)
    pen.save()
    pen.rotate((spread(i) - 0.5) * 2.4 + (clock + F64(i)).sin() * 0.012)
    pen.translate(0, -heap * 0.8)
    pen.scale(size, size)
    mushroom(pen, hue + i * 17 % 50)
    pen.restore()
  }

  puffs(pen, grown)
  if grown > 1.0 { spores(pen, words.size, heap, hue, clock) }
}

fn puffs(pen: CanvasRenderingContext2D, grown: F64) {
  swelling = max(grown / F64(most_puffs), 1.0).sqrt()
  pen.save()
  pen.scale(swelling, swelling)
  for i in reverse 0..grown.ceil().to_int_clamped(0, most_puffs) {
    puff(pen, i, (grown - F64(i)).clamp(0.0, 1.0))
  }

  pen.restore()
}

fn puff(pen: CanvasRenderingContext2D, index: Int, growth: F64) {
  distance = heap_size(F64(index)) * 0.8
  angle = pi * (0.02 + spread(index) * 0.96)
  (x, y) = (angle.cos() * distance, -angle.sin() * distance - 3.0)
  radius = (11.0 + F64(index * 7 % 4)) * growth
  pen.fill_style = "#c3a374"
  disc(pen, x, y, radius)
  pen.fill_style = if index % 3 == 0 { "#e6d3a3" } else { "#f3e7c2" }
  disc(pen, x - 0.6, y - 1.4, radius * 0.88)
  pen.fill_style = "#fffdf0aa"
  disc(pen, x - radius * 0.3, y - radius * 0.45, radius * 0.24)
  pen.fill_style = "#79ad3c"
  blade(pen, x, y - 3.0, radius * 0.7, radius * 0.35, F64(index) * 1.1)
}

fn mushroom(pen: CanvasRenderingContext2D, hue: Int) {
  glow(pen, 0.0, -24.0, 28.0, "255 240 190", 0.22)
  pen.fill_style = "#f3e6c4"
  oval(pen, 0.0, -6.0, 3.4, 19.0)
  pen.fill_style = fade(pen, -34.0, -18.0, ["hsl({hue} 92% 74%)", "hsl({hue} 72% 52%)"])
  pen.begin_path()
  pen.move_to(-14, -20)
  pen.bezier_curve_to(-13, -37, 13, -37, 14, -20)
  pen.quadratic_curve_to(0, -16, -14, -20)
  pen.fill()
  pen.fill_style = "#fffbe8d0"
  for (x, y, radius) in [(-6.0, -25.0, 2.2), (2.0, -29.0, 1.6), (7.0, -23.0, 1.9)] {
    disc(pen, x, y, radius)
  }
}

// A longer run gives off more spores.
fn spores(pen: CanvasRenderingContext2D, word_count: Int, heap: F64, hue: Int, clock: F64) {
  for i in 0..min((word_count - 1) * 4, 40) {
    age = (clock * 0.14 + F64(i) * 0.29).floor_mod(1.0)
    angle = pi * (0.08 + spread(i) * 0.84) + (clock * 0.7 + F64(i)).sin() * 0.04
    distance = heap * 0.85 + age * (heap * 0.15 + 22.0)
    pen.fill_style = "hsl({hue} 100% 85% / {(age * pi).sin().to_fixed(2)})"
    disc(pen, angle.cos() * distance, -angle.sin() * distance, 1.1)
  }
}
