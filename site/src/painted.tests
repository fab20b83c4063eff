// The pointer has to agree with the paint. The first test knows nothing of where a piece is put or
// what shape it has. It crowds four dots at random, and tells what's at a spot by its color.
import math { tau }
import random
import test_tabs { BrowserTab, TestColor, wait }

import ./art/marks { crimson, is_on_shield }
import ./art/portraits { color_of }
import ./player { open_saved, point_to, press_along, save_elsewhere, text_of }
import ./ruler { hex, nudged, paint_at, scale_of }
import ./rules/chart as grid { Point }
import ./rules/realm { Courtier }
import ./rules/samples { at, grid_of }
import ./rules/saved { Saved }
import ./rules/sketch { Sketch }

with test_tabs

const shield_white = "#ffffff"

// The rings round a dot have the colors of its pieces, and lie within this many steps of it.
const ring_reach = 0.55

// Every circle that's centered on one of the four dots tints this spot, and no piece reaches it.
const bare_spot = (6.7, 4.3)

// `dot` is what the spot should mean, and `courtier` is whose portrait shows there.
type Sample { spot: (F64, F64), dot: Point, courtier: Courtier? = none }

fn crowd_from(seed: Int) -> Saved {
  var rng = random.new(seed)
  var dots = grid.all_points.filter(dot => dot.tax is 5..=6 and dot.festivals is 5..=6)
  rng.shuffle(edit dots)
  var sketch = Sketch { draft: [dots[rng.below(4)]] }
  for courtier in Courtier.all[..3] { sketch.place(courtier, dots[rng.below(4)]) }
  Saved { trials: dots[..2 + rng.below(2)], sketch }
}

fn nearest(spot: (F64, F64)) -> Point {
  grid.all_points.min_by(dot => (distance(spot, dot) * 1000.0).to_int_clamped())
    else panic("the chart has dots")
}

fn distance(spot: (F64, F64), dot: Point) -> F64 {
  (spot.0 - F64(dot.tax)).hypot(spot.1 - F64(dot.festivals))
}

// This leaves out the spots whose color doesn't tell, such as a face, or the rings round a coin.
fn read_paint(tab: BrowserTab, crowd: Saved, seed: Int) -> List<Sample> {
  var rng = random.new(seed), samples = List<Sample>()
  scale = scale_of(tab)
  paper = hex(paint_at(tab, bare_spot, scale))
  decree = crowd.sketch.draft[0]
  for _ in 0..800 {
    spot = (4.3 + 2.4 * rng.float(), 4.4 + 2.4 * rng.float())
    if distance(spot, nearest(spot)) < 0.15 { continue }
    if crowd.trials.any(dot => distance(spot, dot) < ring_reach) { continue }
    color = hex(paint_at(tab, spot, scale))
    if color == paper { samples.push(Sample { spot, dot: nearest(spot) }) }
    is_border = color == crimson and distance(spot, decree) > ring_reach
    if color == shield_white or is_border { samples.push(Sample { spot, dot: decree }) }
    for courtier, dot in crowd.sketch.ideals {
      if color == color_of(courtier) { samples.push(Sample { spot, dot, courtier }) }
    }
  }

  samples
}

test "whatever is painted at a spot is what's read out, clicked and dragged" {
  set_time_limit(120s)
  (seed, width) = each((1, 1280), (2, 390), (3, 820), (4, 1920))
  crowd = crowd_from(seed)
  tab = open_saved(crowd)
  tab.resize(width, 1000)
  wait(50ms)
  tab.set_frame_rate(4)

  // Pointing is slow, so the spots that don't mean their nearest dot go first.
  samples = read_paint(tab, crowd, seed).sorted_by(sample => sample.dot == nearest(sample.spot))
  expect samples[0].dot != nearest(samples[0].spot)
  for sample in samples[..16] {
    point_to(tab, sample.spot)
    expect text_of(tab, "#readout").starts_with("{sample.dot.describe()}.")

    // A click on any other dot would change the picture.
    if crowd.trials.has(sample.dot) {
      press_along(tab, [sample.spot])
      expect text_of(tab, "#news").starts_with("{sample.dot.describe()}:")
    }

    courtier = sample.courtier else continue
    tab.pointer_down()
    point_to(tab, (2.0, 2.0))
    expect text_of(tab, ".chosen b") == courtier.title
    tab.press("escape")
    tab.pointer_up()
  }

  expect text_of(tab, "#par").starts_with("{crowd.trials.size} used")
}

// Along each ray from a shield's middle, the paint has to end where the pointer's reach does.
test "a shield is picked right up to its painted edge, all the way round" {
  tab = open_saved(Saved { sketch: Sketch { draft: [at(5, 5)] } })
  tab.resize(1280, 900, pixel_ratio: 3.0)
  wait(50ms)
  scale = scale_of(tab)
  for ray in 0..72 {
    (right, down) = ((tau * F64(ray) / 72.0).cos(), (tau * F64(ray) / 72.0).sin())
    var reach = 0.0
    while is_on_shield(right * reach, down * reach) { reach += 0.05 }
    is_painted = [reach - 0.8, reach + 0.8].map(length => {
      hex(paint_at(tab, nudged((5.0, 5.0), right * length, down * length), scale)) == crimson
    })

    expect is_painted == [true, false]
  }
}

// The colors along a line across a motto, which begins at `tax`.
fn paint_across(tab: BrowserTab, tax: F64, festivals: F64) -> List<TestColor> {
  scale = scale_of(tab)
  List.filled_by(50, i => paint_at(tab, nudged((tax, festivals), 2.0 * F64(i), 0.0), scale))
}

// The two circles make some of the coins red, which is the largest kind.
test "the mottoes are out of the field, where no coin covers them" {
  set_time_limit(120s)
  (tax, outside, inside) =
    each((0.2, 12.6, 11.5), (9.8, 12.6, 11.5), (0.2, -1.6, 0.5), (9.8, -1.6, 0.5))
  tab = open_saved(Saved {})
  wait(50ms)
  motto = paint_across(tab, tax, outside)
  expect motto.count(color => color.r < 190) >= 5
  expect paint_across(tab, tax, inside).all(color => color.r > 215)

  var crowded = Saved { trials: grid_of([0, 5, 10, 15, 45, 50, 55, 60], [0, 1, 11, 12]) }
  crowded.sketch.place(:jester, at(1, 10))
  crowded.sketch.place(:duchess, at(11, 2))
  save_elsewhere(tab, crowded)
  wait(50ms)
  expect text_of(tab, "#trials-left") == "4 trials left"
    and paint_across(tab, tax, outside) == motto
}
