import test_tabs { BrowserTab, css, open_tab }
import ./playing { point_at, remark, wound_count }
import ./samples { at }

with test_tabs

test "pointing at a peg previews its strand, without winding it" {
  tab = open_tab("/")
  point_at(tab, at(8, -2))
  expect tab.count(css(".preview .sausage")) == 4 and wound_count(tab) == 0
  point_at(tab, at(2, -2))
  expect tab.count(css(".preview .sausage")) == 0
}

test "a drag winds each peg that it reaches, and unwinds when it goes back" {
  tab = open_tab("/")
  point_at(tab, at(4, 2))
  tab.pointer_down()
  point_at(tab, at(8, -2))
  point_at(tab, at(12, 2))
  expect wound_count(tab) == 2

  // The hook is two pegs back, so passing over it loses nothing.
  point_at(tab, at(4, 2))
  expect wound_count(tab) == 2
  point_at(tab, at(8, -2))
  expect wound_count(tab) == 1
  tab.pointer_up()
  point_at(tab, at(12, 2))
  expect wound_count(tab) == 1 and tab.count(css(".tug")) == 0
}

test "a second finger is ignored, and a touch that's interrupted keeps what it wound" {
  tab = open_tab("/")
  stage = css("#stage")
  tab.finger_down(stage, 246.0, 452.0)
  tab.finger_down(stage, 598.0, 452.0, finger: 2)
  tab.finger_up(finger: 2)
  expect wound_count(tab) == 0
  tab.finger_move(stage, 422.0, 148.0)
  expect wound_count(tab) == 1 and tab.count(css(".tug")) == 1
  tab.cancel_touch()
  expect wound_count(tab) == 1 and tab.count(css(".tug")) == 0
  tab.tap("Peg 2 below the line, hole 7")
  expect wound_count(tab) == 2
}

test "the keys pull the string in six directions" {
  tab = open_tab("/")
  tab.press("a")
  expect remark(tab) == "There's no peg that way."
  tab.press("e")
  tab.press("x")
  expect tab.texts(css(".measures span")) == ["2", "4", "2"]
  tab.press("a")
  expect remark(tab) == "The string is already round that peg." and wound_count(tab) == 2
  tab.press("w")
  expect wound_count(tab) == 1
  tab.press("z")
  tab.press("d")
  expect tab.texts(css(".measures span")) == ["4", "+4 in the coil"]
  tab.press("u")
  expect wound_count(tab) == 0
}

test "the largest level fits a phone, and a laptop's window" {
  tab = open_tab("/?level=18")
  (width, height) = each((360, 800), (1280, 720))
  tab.resize(width, height)
  expect not tab.overflows_horizontally(css("html"))
  for part in [".booth", ".tools"] {
    box = tab.bounding_box(css(part))
    expect box.y + box.height <= F64(height)
  }
}
