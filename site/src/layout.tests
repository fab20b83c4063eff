// What's in view in windows of each size, with the largest court.
import test_tabs { BrowserTab, css, open_tab }

import ./player { aim_at, draft, pick, text_of }

with test_tabs

const screen_sizes: List<(Int, Int)> = [
  (320, 568), (360, 640), (375, 667), (390, 700), (390, 844), (430, 932), (600, 960), (768, 1024),
  (820, 1180), (720, 1280), (1080, 1920),
]

// These have room for the masthead too. On the smallest screens it has to be scrolled away first.
const roomy_windows: List<(Int, Int)> = [
  (340, 700), (390, 800), (667, 375), (820, 1100), (1280, 800),
]

fn is_in_view(tab: BrowserTab, target: Str, window_height: Int) -> Bool {
  box = tab.bounding_box(target)
  box.y >= 0.0 and box.y + box.height <= F64(window_height)
}

test "the throne and the chart fit together on any common screen, either way up" {
  set_time_limit(120s)
  tab = open_tab("/?realm=empire&court=3")
  tab.set_frame_rate(4)
  for (width, height) in screen_sizes.flat_map(size => [size, (size.1, size.0)]) + roomy_windows {
    tab.resize(width, height)
    (hall, chart) = (tab.bounding_box(css("#hall")), tab.bounding_box(css("#chart")))
    span = max(hall.y + hall.height, chart.y + chart.height) - min(hall.y, chart.y)
    expect span <= F64(height) and not hall.overlaps(chart)
    expect not tab.overflows_horizontally(css("html, .desk"))
    if not roomy_windows.has((width, height)) { continue }

    // Nothing needs scrolling to, and each corner can be tried.
    expect is_in_view(tab, css("#hall"), height) and is_in_view(tab, css("#chart"), height)
    for step in [12, 0] {
      pick(tab, step, step)
      expect text_of(tab, "#news").starts_with("{5 * step}% tax, {step} festival days")
    }
  }
}

// The desk is at its longest in an empire, with a full draft and the Vizier's report.
fn open_with_a_long_desk(number: Int, window: (Int, Int)) -> BrowserTab {
  tab = open_tab("/?realm=empire&court={number}")
  tab.set_frame_rate(4)
  tab.resize(window.0, window.1)
  pick(tab, 6, 6)
  draft(tab, [(0, 0), (6, 8), (12, 3)])
  tab.click("Ask the Vizier")
  expect tab.count(css(".report[open] p")) == 3
  tab
}

// Each has an empire's number, a window, and whether the throne has a column of its own there.
const common_windows: List<(Int, (Int, Int), Bool)> = [
  (3, (1366, 768), true),
  (3, (1366, 640), true),  // This is what a browser's own bars leave of that screen.
  (4242, (1366, 768), true),
  (4242, (911, 512), false),  // That screen is laid out like this with a font of 24 pixels.
  (4242, (1024, 768), false),
  (4242, (768, 1024), false),
]

test "in a common window, the chart and the line under it stay in view as the tools are reached" {
  set_time_limit(120s)
  (number, window, has_three_columns) = common_windows[each(0..6)]
  tab = open_with_a_long_desk(number, window)
  tab.scroll_by(css(".vizier"), 0.0, 2000.0)
  for target in ["Proclaim all three", css("#chart"), css("#readout")] {
    expect is_in_view(tab, target, window.1)
  }

  if has_three_columns { expect is_in_view(tab, css("#hall"), window.1) }
  aim_at(tab, 12, 12)
  expect text_of(tab, "#readout").starts_with("60% tax, 12 festival days.")
  pick(tab, 12, 12)
  expect text_of(tab, "#readout").starts_with("60% tax, 12 festival days.")
}

// These are on both sides of each change of layout, and some are only just tall enough for the
// chart.
const window_widths: List<Int> = [559, 560, 703, 704, 1055, 1056, 1600]
const window_heights: List<Int> = [304, 320, 375, 384, 420, 479, 640, 1100]

// This tells the layout from where things are, and knows nothing of the style sheet.
test "in any window, what stands beside the desk stays in view if the chart fits" {
  set_time_limit(120s)
  width = window_widths[each(0..7)]
  tab = open_with_a_long_desk(4242, (1280, 800))
  for height in window_heights {
    tab.resize(width, height)
    for distance in [300.0, 2000.0] {
      tab.scroll_by(css(".vizier"), 0.0, distance)
      (hall, chart) = (tab.bounding_box(css("#hall")), tab.bounding_box(css("#chart")))
      desk = tab.bounding_box(css(".desk"))
      expect not chart.overlaps(desk) and not chart.overlaps(hall) and not hall.overlaps(desk)
      is_desk_beside = desk.x >= chart.x + chart.width
      if not is_desk_beside or chart.height > F64(height) { continue }
      expect is_in_view(tab, css("#chart"), height)

      // The line under the chart gets the room that's left.
      if chart.height + 16.0 <= F64(height) {
        expect tab.bounding_box(css("#readout")).y + 16.0 <= F64(height)
      }

      if hall.x + hall.width <= chart.x {
        expect is_in_view(tab, css("#hall"), height) and is_in_view(tab, css("#news"), height)
      }
    }

    expect is_in_view(tab, "Proclaim all three", height)
  }
}
