// Reads the painted digits as a player would, by their shapes.
import test_tabs { BrowserTab, TestColor, css, wait }

import ./player { open_first_barony, open_saved, pick }
import ./ruler { chart, color_on_chart, nudged, paint_at, pixel, scale_of, spot_of }
import ./rules/chart as grid { Point }
import ./rules/realm { Courtier }
import ./rules/samples { at, third_empire_by_height, third_empire_ideals, thirty_six_trials }
import ./rules/saved { Saved }

with test_tabs

// Each is a digit in a bold face, stretched over five columns and seven rows. Some faces stand the
// 1 on a base, and some don't.
const shapes: List<(Int, Text)> = [
  (0, ".###. ##.## ##.## ##.## ##.## ##.## .###."),
  (1, "####. ####. ..##. ..##. ..##. ..##. #####"),
  (1, "...## ##### ...## ...## ...## ...## ...##"),
  (2, "####. #..## ...## ..##. .##.. ##... #####"),
  (3, "####. ...## ...## .###. ...## ...## ####."),
  (4, "..##. ..##. .#.#. #..#. ##### ...#. ...#."),
  (5, "##### ##... ####. ...## ...## ...## ####."),
  (6, ".#### ##... ####. ##.## ##.## ##.## .###."),
  (7, "##### ...## ...## ..##. ..##. .##.. .##.."),
  (8, ".###. ##.## ##.## .###. ##.## ##.## .###."),
  (9, ".###. ##.## ##.## ##.## .#### ...## ####."),
]

const samples_across = 16

// The digit is centered on `middle` at a font size of about `size`, both in the page's pixels.
fn read_digit(tab: BrowserTab, canvas: Str, middle: (F64, F64), size: F64) -> Int {
  gap = size * 0.86 / F64(samples_across - 1)
  (left, top) = (middle.0 - size * 0.43, middle.1 - size * 0.43)
  ground = tab.color_at(canvas, left, top)
  var inked = List<(Int, Int)>()
  for row in 0..samples_across {
    for column in 0..samples_across {
      color = tab.color_at(canvas, left + gap * F64(column), top + gap * F64(row))
      if contrast(color, ground) > 200 { inked.push((column, row)) }
    }
  }

  closest = shapes.min_by(shape => mismatch(inked, shape.1)) else panic("there are shapes")
  closest.0
}

fn contrast(first: TestColor, second: TestColor) -> Int {
  (first.r - second.r).abs() + (first.g - second.g).abs() + (first.b - second.b).abs()
}

// How many samples disagree with the shape, once that's stretched over the ink.
fn mismatch(inked: [(Int, Int)], shape: Str) -> Int {
  (left, width) = extent(inked.map(sample => sample.0))
  (top, height) = extent(inked.map(sample => sample.1))
  rows = shape.words().list()
  var count = 0
  for y in 0..height {
    for x in 0..width {
      cell = rows[(2 * y + 1) * 7 / (2 * height)][(2 * x + 1) * 5 / (2 * width)]
      if (cell == '#') != inked.has((left + x, top + y)) { count += 1 }
    }
  }

  count
}

fn extent(places: [Int]) -> (Int, Int) {
  (some(first), some(last)) = (places.min(), places.max()) else panic("nothing is painted there")
  (first, last - first + 1)
}

fn open_empire(saved: Saved) -> BrowserTab {
  tab = open_saved(Saved { ..saved, realm: :empire, number: 3 })
  tab.set_reduced_motion(true)
  tab.resize(1280, 900, pixel_ratio: 2.0)
  tab
}

fn read_coin(tab: BrowserTab, point: Point) -> Int {
  wait(50ms)
  read_digit(tab, chart(), pixel(tab, F64(point.tax), F64(point.festivals)), 21.0 * scale_of(tab))
}

// These are an empty map, the true one and a crowded one, so coins come in each of their looks.
// Each has the number of trials that it explains, has in too few circles and has in too many.
const maps: List<(List<Point>, Text)> = [
  ([], "1 4 0"),
  (third_empire_ideals, "5 0 0"),
  ([at(5, 7), at(5, 8), at(9, 8), at(7, 8), at(4, 9), at(1, 9)], "0 0 5"),
]

test "each coin has its trial's height on it, whatever the map makes of it" {
  set_time_limit(120s)
  (ideals, fits) = maps[each(0..3)]
  var saved = Saved { trials: third_empire_by_height }
  for seat, ideal in ideals { saved.sketch.place(Courtier.all[seat], ideal) }
  tab = open_empire(saved)
  expect tab.texts(css(".evidence li")).map(line => line.cut(' ').0).join(" ") == fits
  for height, point in third_empire_by_height { expect read_coin(tab, point) == height }
}

test "a coin that's just been tried can be read on a screen of ordinary sharpness too" {
  set_time_limit(120s)
  tab = open_first_barony()
  tab.resize(1500, 892)
  decrees = [at(6, 8), at(8, 10), at(3, 3), at(11, 8)]
  for decree in decrees { pick(tab, decree.tax, decree.festivals) }
  expect decrees.map(decree => read_coin(tab, decree)) == [2, 2, 1, 1]
}

test "the Vizier's marks hide no height, even when they're all round it" {
  set_time_limit(120s)
  tab = open_empire(Saved { trials: third_empire_by_height })
  tab.click("Ask the Vizier")
  for height, point in third_empire_by_height { expect read_coin(tab, point) == height }
}

test "after a loss, a trial that has a star still shows its height" {
  var saved = Saved { realm: :empire, number: 4242, trials: thirty_six_trials, is_proclaimed: true }
  saved.sketch.draft = [at(0, 0), at(6, 6), at(12, 3)]
  tab = open_saved(saved)
  tab.resize(1280, 900, pixel_ratio: 2.0)
  expect read_coin(tab, at(9, 3)) == 2
  expect [(9.0, 3.42), (8.62, 3.12), (9.38, 3.12)].all(
    tip => color_on_chart(tab, tip.0, tip.1) == "#ffe14d"
  )
}

// The gauge is 70 units left of the room's middle, and its lamps are spaced as in hall_view.tests.
// The lit one is larger, and 3 units farther out.
fn read_lamp(tab: BrowserTab, notch: Int, is_lit: Bool) -> Int {
  wait(50ms)
  hall = tab.bounding_box(css("#hall"))
  scale = hall.width / 320.0
  waterline = hall.height / scale * 0.86
  y = waterline - 24.0 - F64(notch) * (waterline - 150.0) / 6.0
  (x, size) = if is_lit { (87.0, 23.0) } else { (90.0, 15.6) }
  read_digit(tab, css("#hall"), (x * scale, y * scale), size * scale)
}

test "each lamp on the gauge has its notch on it, and the lit one has the throne's height" {
  set_time_limit(120s)
  tab = open_empire(Saved {})
  for notch in 1..=6 { expect read_lamp(tab, notch, false) == notch }
  for height, point in third_empire_by_height {
    pick(tab, point.tax, point.festivals)
    expect read_lamp(tab, height, true) == height
  }

  expect read_lamp(tab, 0, false) == 0
}

// A line across the middle of a numeral passes through each of its strokes, and misses the serifs.
test "each shield has its own decree's numeral" {
  var saved = Saved {}
  saved.sketch.draft = [at(7, 2), at(3, 3), at(5, 9)]
  tab = open_empire(saved)
  wait(50ms)
  scale = scale_of(tab)
  for position, decree in saved.sketch.draft {
    line = List.filled_by(57, i => nudged(spot_of(decree), F64(i) / 2.0 - 14.0, 0.0))
    is_inked = line.map(spot => paint_at(tab, spot, scale).g < 128)
    var strokes = 0
    for i in 1..is_inked.size {
      if is_inked[i] and not is_inked[i - 1] { strokes += 1 }
    }

    expect strokes == position + 1
  }
}
