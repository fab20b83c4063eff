// Only the total is shown, so two courts that give the same heights have to look the same.
import test_tabs { BrowserTab, TestColor, css, open_tab, wait }

import ./player { aim_at, choose, draft, pick, place }

with test_tabs

// Both baronies give these trials heights of 2, 0 and 1. In no. 1 the Jester likes the first and
// the last, and in no. 52 it's the Bishop. The map and the draft are right for no. 1 alone.
fn play_barony(number: Int) -> BrowserTab {
  tab = open_tab("/?realm=barony&court={number}", browser: "browser {number}")
  tab.set_reduced_motion(true)
  for (tax, festivals) in [(6, 8), (12, 0), (3, 5)] { pick(tab, tax, festivals) }
  place(tab, "Jester", 4, 6)
  draft(tab, [(6, 8), (0, 0), (11, 7)])
  tab
}

// All of the page's words but the court's name, and a grid of pixels from each canvas.
fn sight_of(tab: BrowserTab, number: Int) -> (Text, List<TestColor>) {
  wait(50ms)
  var colors = List<TestColor>()
  portraits = [1, 2, 3].map(seat => (".roster li:nth-child({seat}) canvas", 6))
  for (canvas, across) in portraits + [("#hall", 20), ("#chart", 20)] {
    box = tab.bounding_box(css(canvas))
    for i in 0..across * across {
      (right, down) = (F64(i % across) + 0.5, F64(i / across) + 0.5)
      colors.push(
        tab.color_at(css(canvas), box.width * right / F64(across), box.height * down / F64(across))
      )
    }
  }

  (tab.screen().replace("no. {number}", ""), colors)
}

test "nothing on the page tells who approved, until the proclamation" {
  set_time_limit(120s)
  (first, second) = (play_barony(1), play_barony(52))
  expect first.texts(css("#forecast")) == second.texts(css("#forecast"))
  for tab in [first, second] {
    choose(tab, "Bishop")
    aim_at(tab, 3, 5)
  }

  expect sight_of(first, 1) == sight_of(second, 52)

  for tab in [first, second] { tab.click("Ask the Vizier") }
  expect first.count(css(".report p")) == 3 and sight_of(first, 1) == sight_of(second, 52)

  for tab in [first, second] {
    tab.click("Decree")
    tab.click("Proclaim all three")
  }

  expect first.texts(css("dialog")) == second.texts(css("dialog"))
  for tab in [first, second] { tab.click("Proclaim") }
  expect first.texts(css("#news")) == ["Decree I pleases the Jester and the Duchess."]
  expect second.texts(css("#news")) == ["Decree I pleases the Duchess and the Bishop."]
}
