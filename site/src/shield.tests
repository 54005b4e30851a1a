import json
import random
import test_tabs { BrowserTab, css, open_tab, role, wait }
import ./layout { Point }
import ./playing { bite_and_wait, go_to_level, heading, open_on_touch_screen, wound_count }
import ./programme { Bill }
import ./samples { stored_answer }

with test_tabs

type Pointer = mouse | finger

// Presses a point of the window, whatever is there.
fn Pointer.press(self, tab: BrowserTab, at: Point) {
  target = if tab.is_visible(role(:dialog)) { role(:dialog) } else { css("html") }
  box = tab.bounding_box(target)
  (x, y) = (at.x - box.x, at.y - box.y)
  if self == :finger { return tab.finger_down(target, x, y) }
  tab.point_at(target, x, y)
  tab.pointer_down()
}

fn Pointer.lift(self, tab: BrowserTab) {
  if self == :finger { tab.finger_up() } else { tab.pointer_up() }
}

fn Pointer.click(self, tab: BrowserTab, at: Point) {
  @press(tab, at)
  @lift(tab)
}

fn wind_and_leave(tab: BrowserTab, pegs: [Str]) {
  for peg in pegs { tab.press_in("Peg {peg}", "enter") }
  go_to_level(tab, 1)
  wait(1s)
  tab.click("Programme")
  wait(1s)
}

test "a double tap in the programme opens a level with its winding" {
  tab = open_on_touch_screen(5, 390, 800)
  wind_and_leave(tab, [
    "1 below the line, hole 4",
    "1 above the line, hole 5",
    "1 above the line, hole 4",
    "1 below the line, hole 5",
  ])
  for _ in 0..2 { Pointer.finger.click(tab, Point { x: 90.0, y: 332.0 }) }
  expect heading(tab) == "Level 5: Fair Shares" and wound_count(tab) == 4
  wait(1s)
  tab.tap("Peg 1 below the line, hole 6")
  expect wound_count(tab) == 5
}

test "a double click in the programme opens a level with its winding" {
  tab = open_tab("/?level=4")
  wind_and_leave(tab, [
    "2 above the line, hole 4",
    "1 below the line, hole 5",
    "1 below the line, hole 6",
  ])
  entry = tab.bounding_box("4 One of Each")
  tab.point_at("4 One of Each", 251.0 - entry.x, 402.0 - entry.y)
  tab.double_click("4 One of Each")
  expect heading(tab) == "Level 4: One of Each" and wound_count(tab) == 3
  tab.reload()
  expect wound_count(tab) == 3
}

// Every level has chalk, and its answer on the pegs, so that any stray press has something to
// spoil.
fn open_with_all_wound(pointer: Pointer, width: Int, height: Int) -> BrowserTab {
  tab = if pointer == :finger { open_on_touch_screen(1, width, height) } else { open_tab("/") }
  tab.resize(width, height)
  for bill in all_bills() {
    stored = stored_answer(bill, false)
    tab.store(:local, "unfinished/winding/{bill.label()}", json.encode(stored))
    tab.store(:local, "unfinished/chalk/{bill.label()}", `{"joints":[2]}`)
  }

  tab.reload()
  tab
}

fn all_bills() -> List<Bill> {
  var bills: List<Bill> = [:encore(1)]
  for number in 1..=programme.level_count { bills.push(:level(number)) }
  bills
}

fn all_stored(tab: BrowserTab) -> List<(Text, Text?)> {
  tab.stored_keys(:local).map(key => (key, tab.stored(:local, key)))
}

fn middle(tab: BrowserTab, target: Str) -> Point {
  box = tab.bounding_box(target)
  Point { x: box.x + box.width / 2.0, y: box.y + box.height / 2.0 }
}

// The second press has to leave the page, and all that's stored, as the first one did.
fn expect_idle_second_press(tab: BrowserTab, pointer: Pointer, at: Point) {
  (screen, stored) = (tab.screen(), all_stored(tab))
  pointer.click(tab, at)
  wait(600ms)
  expect all_stored(tab) == stored and tab.screen() == screen
}

test "a double press on any entry, anywhere along it, does just what a single one does" {
  set_time_limit(3m)
  (pointer, width, height) =
    each((Pointer.finger, 390, 800), (:finger, 667, 375), (:mouse, 1280, 800))
  var rng = random.new(width)
  tab = open_with_all_wound(pointer, width, height)
  stored = all_stored(tab)
  for bill in all_bills() {
    tab.click("Programme")
    entry = css(".entry[href$='{bill.address()}']")
    tab.hover(entry)
    box = tab.bounding_box(entry)
    at = Point { x: box.x + box.width * (0.05 + 0.9 * rng.float()), y: box.y + box.height / 2.0 }
    pointer.click(tab, at)
    expect heading(tab).starts_with("{bill.label()}:")
    expect_idle_second_press(tab, pointer, at)
  }

  expect all_stored(tab) == stored
}

test "a double press that closes a dialog does nothing to what was under it" {
  set_time_limit(2m)
  pointer = each(Pointer.all)
  tab = open_with_all_wound(pointer, 600, 1200)
  tab.visit("/?level=18")
  opener = each("Programme", "How to play", "Chalk")

  // The posters leave only the window's edge bare, unless it's wide.
  if opener != "Chalk" { tab.resize(1900, 1000) }
  peg = middle(tab, "Peg 2 below the line, hole 2")
  tab.click(opener)
  wait(1s)
  pointer.click(tab, peg)
  expect not tab.is_visible(role(:dialog))
  expect_idle_second_press(tab, pointer, peg)
}

test "a double tap on Next level does nothing to the stage that scrolls under it" {
  tab = open_with_all_wound(:finger, 640, 360)
  tab.visit("/?level=5")
  peg = middle(tab, "Peg 1 above the line, hole 4")
  tab.visit("/?level=4")
  bite_and_wait(tab)
  tab.scroll_by(css(".remark"), 0.0, middle(tab, "Next level").y - peg.y)
  wait(1s)
  Pointer.finger.click(tab, peg)
  expect heading(tab) == "Level 5: Fair Shares"
  expect_idle_second_press(tab, :finger, peg)
}

test "a press counts as more of a double one within 40 pixels and half a second of the last" {
  set_time_limit(2m)
  pointer = each(Pointer.all)
  tab = open_with_all_wound(pointer, 390, 800)
  tab.visit("/?level=5")
  hook = middle(tab, css(".hook .knob"))
  (distance, pause, is_double) = each((38.0, 450ms, true), (42.0, 0ms, false), (0.0, 550ms, false))
  tab.click("Programme")
  pointer.click(tab, Point { ..hook, x: hook.x + distance })
  expect heading(tab) == "Level 5: Fair Shares"
  wait(pause)
  pointer.click(tab, hook)
  expect wound_count(tab) == if is_double { 6 } else { 0 }

  // A third press counts from the second.
  wait(pause)
  pointer.click(tab, hook)
  expect wound_count(tab) == if is_double { 6 } else { 0 }
}

test "a second press does nothing however long it's held, and then the shield goes" {
  pointer = each(Pointer.all)
  tab = open_with_all_wound(pointer, 390, 800)
  at = middle(tab, "Hint")
  tab.click("Programme")
  pointer.click(tab, at)
  (level, stored) = (heading(tab), all_stored(tab))
  pointer.press(tab, at)
  wait(2s)
  pointer.lift(tab)
  expect all_stored(tab) == stored and heading(tab) == level
  expect tab.count(css(".shield")) == 1
  wait(550ms)
  expect tab.count(css(".shield")) == 0
}

test "a key works at once after a click in the programme" {
  tab = open_tab("/?level=2")
  tab.click("Programme")
  tab.click("1 First Bite")
  wait(100ms)
  expect tab.count(css(".shield")) == 1
  tab.press("e")
  expect wound_count(tab) == 1
}
