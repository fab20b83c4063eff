import test_tabs { BrowserTab, css, open_tab }
import ./player { aim_at, draft, open_first_barony, pick, sit_through_reading, text_of }

with test_tabs

test "the first screen says what to do" {
  tab = open_first_barony()
  expect text_of(tab, "#news") == "Pick a point on the chart, and watch your throne."
  expect text_of(tab, "#trials-left") == "36 trials left"
  expect text_of(tab, ".roster b") == "Jester | Duchess | Bishop"
  expect text_of(tab, ".roster .radius") == "radius 4 | radius 3½ | radius 3"
}

test "the rules open and close, and shortcuts don't reach through them" {
  tab = open_first_barony()
  tab.click("How to rule")
  expect tab.has_text(css("dialog"), "edge included")
  tab.press("d")
  tab.click("To the throne")
  expect tab.count(css("dialog")) == 0 and text_of(tab, "[role=tab][aria-selected=true]") == "Try"
}

test "a reign can be played by the keyboard alone" {
  tab = open_first_barony()
  for key in ["t", "enter", "enter", "2", "up", "enter", "4"] { tab.press(key) }
  expect text_of(tab, "#trials-left") == "35 trials left"
  expect text_of(tab, ".whereabouts") == "Not on your map | 30% tax, 7 days | Not on your map"
  expect text_of(tab, ".chosen b") == "Duchess"

  for key in ["d", "enter", "right", "enter", "right", "up", "up", "up", "enter"] { tab.press(key) }
  tab.press_in("Proclaim all three", "enter")
  tab.press_in("Proclaim", "enter")
  sit_through_reading(tab)
  expect text_of(tab, "#crowns") == "2 of 3 crowns" and tab.is_focused(css("#verdict"))
}

test "the sound stays off once it's muted" {
  tab = open_first_barony()
  tab.click("Mute")
  tab.reload()
  tab.click("Unmute")
  expect tab.is_visible("Mute")
}

test "the largest court fits any window, with the throne and the chart in sight together" {
  (width, height) = each((340, 700), (390, 800), (667, 375), (820, 1100), (1280, 800))
  tab = open_tab("/?realm=empire&court=3")
  tab.resize(width, height)
  expect not tab.overflows_horizontally(css("html"))
  (hall, chart) = (tab.bounding_box(css("#hall")), tab.bounding_box(css("#chart")))
  expect not hall.overlaps(chart)
  expect max(hall.y + hall.height, chart.y + chart.height) <= F64(height)

  pick(tab, 12, 12)
  expect text_of(tab, "#news").starts_with("60% tax, 12 festival days")
}

const screen_sizes: List<(Int, Int)> = [
  (320, 568), (360, 640), (375, 667), (390, 700), (390, 844), (430, 932), (600, 960), (768, 1024),
  (820, 1180), (720, 1280), (1080, 1920),
]

// On the smallest, the masthead has to be scrolled away first.
test "the throne and the chart fit on any common screen, either way up" {
  set_time_limit(120s)
  tab = open_tab("/?realm=empire&court=3")
  tab.set_frame_rate(4)
  for (width, height) in screen_sizes.flat_map(size => [size, (size.1, size.0)]) {
    tab.resize(width, height)
    (hall, chart) = (tab.bounding_box(css("#hall")), tab.bounding_box(css("#chart")))
    span = max(hall.y + hall.height, chart.y + chart.height) - min(hall.y, chart.y)
    expect span <= F64(height) and not hall.overlaps(chart)
    expect not tab.overflows_horizontally(css("html, .desk"))
  }
}

fn is_in_view(tab: BrowserTab, target: Str, window_height: Int) -> Bool {
  box = tab.bounding_box(target)
  box.y >= 0.0 and box.y + box.height <= F64(window_height)
}

// The shorter window is what a browser's own bars leave of that screen.
test "the chart stays in view while the tools under an empire's report are reached" {
  set_time_limit(120s)
  height = each(768, 640)
  tab = open_tab("/?realm=empire&court=3")
  tab.resize(1366, height)
  pick(tab, 6, 6)
  draft(tab, [(0, 0), (6, 8), (12, 3)])
  tab.click("Ask the Vizier")
  expect tab.count(css(".report[open] p")) == 3

  tab.scroll_by(css(".vizier"), 0.0, 2000.0)
  for target in ["Proclaim all three", css("#chart"), css("#readout"), css("#hall")] {
    expect is_in_view(tab, target, height)
  }

  pick(tab, 12, 12)
  expect text_of(tab, "#readout").starts_with("60% tax, 12 festival days.")
}

fn open_with_a_long_desk() -> BrowserTab {
  tab = open_tab("/?realm=empire&court=4242")
  tab.set_frame_rate(4)
  pick(tab, 6, 6)
  draft(tab, [(0, 0), (6, 8), (12, 3)])
  tab.click("Ask the Vizier")
  expect tab.count(css(".report[open] p")) == 3
  tab
}

// 911 by 512 is laid out as 1366 by 768 is with the browser's font at 24 pixels.
test "the whole chart stays in view beside the tools in a narrower window too" {
  set_time_limit(120s)
  tab = open_with_a_long_desk()
  for (width, height) in [(1024, 768), (911, 512), (768, 1024), (1366, 768)] {
    tab.resize(width, height)
    tab.scroll_by(css(".vizier"), 0.0, 2000.0)
    for target in ["Proclaim all three", css("#chart"), css("#readout")] {
      expect is_in_view(tab, target, height)
    }

    aim_at(tab, 12, 12)
    expect text_of(tab, "#readout").starts_with("60% tax, 12 festival days.")
  }
}

// These are on both sides of each change of layout, and some are only just tall enough for the
// chart.
const widths: List<Int> = [559, 560, 703, 704, 1055, 1056, 1600]
const heights: List<Int> = [304, 320, 375, 384, 420, 479, 640, 1100]

// This tells the layout from where things are, and knows nothing of the style sheet.
test "in any window, what stands beside the desk stays in view if the chart fits" {
  set_time_limit(120s)
  width = widths[each(0..7)]
  tab = open_with_a_long_desk()
  for height in heights {
    tab.resize(width, height)
    for distance in [300.0, 2000.0] {
      tab.scroll_by(css(".vizier"), 0.0, distance)
      (hall, chart) = (tab.bounding_box(css("#hall")), tab.bounding_box(css("#chart")))
      desk = tab.bounding_box(css(".desk"))
      expect not chart.overlaps(desk) and not chart.overlaps(hall) and not hall.overlaps(desk)
      is_desk_beside = desk.x >= chart.x + chart.width
      if not is_desk_beside or chart.height > F64(height) { continue }
      expect is_in_view(tab, css("#chart"), height)

      // The line under the chart gets the room that's left.
      if chart.height + 16.0 <= F64(height) {
        expect tab.bounding_box(css("#readout")).y + 16.0 <= F64(height)
      }

      if hall.x + hall.width <= chart.x {
        expect is_in_view(tab, css("#hall"), height) and is_in_view(tab, css("#news"), height)
      }
    }

    expect is_in_view(tab, "Proclaim all three", height)
  }
}

test "random play never breaks the page" {
  set_time_limit(120s)
  tab = open_first_barony()
  tab.set_frame_rate(4)
  tab.run_random_steps(60)
  expect tab.count(css("#chart")) == 1
}
