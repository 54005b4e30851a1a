// Steps and questions that the page tests share.
import json
import test_tabs { BrowserTab, css, open_blank_tab, wait }
import ./board { Flavor }
import ./grid { Spot }
import ./layout
import ./programme { Bill, LevelNumber }
import ./progress { Progress }
import ./samples { stored_answer }
import ./words

// Sound would move a long test to a real browser. It stays off in any tab that's opened later.
pub fn open_in_silence(address: Str) -> BrowserTab {
  tab = open_blank_tab()
  tab.store(:local, "sound", "false")
  tab.visit(address)
  tab
}

pub fn open_on_touch_screen(level: Int, width: Int, height: Int) -> BrowserTab {
  tab = open_blank_tab()
  tab.add_touch_screen()
  tab.visit("/?level={level}")
  tab.resize(width, height)
  tab
}

pub fn point_at(tab: BrowserTab, peg: Spot) {
  center = layout.point_of(peg)
  tab.point_at(css("#stage"), center.x, center.y)
}

pub fn click_pegs(tab: BrowserTab, pegs: [Spot]) {
  for peg in pegs {
    point_at(tab, peg)
    tab.pointer_down()
    tab.pointer_up()
  }
}

// What the butcher says of a win that earns no star.
pub const plain_win = "That's the way to do it! Every order is filled."

pub fn remark(tab: BrowserTab) -> Text { tab.texts(css(".remark")).join("") }

// Whether the applause says that its win wasn't saved.
pub fn warns_of_unsaved_win(tab: BrowserTab) -> Bool {
  tab.has_text(css(".prompt-corner"), "This win couldn't be saved")
}

// How many pegs the string goes round, not counting the hook.
pub fn wound_count(tab: BrowserTab) -> Int { tab.count(css(".peg.wound")) - 1 }

pub fn is_wound_round(tab: BrowserTab, pegs: [Spot]) -> Bool {
  wound_count(tab) == pegs.size
    and pegs.all(peg => tab.attribute(words.peg_name(peg), "aria-pressed") == "true")
}

pub fn bite_and_wait(tab: BrowserTab) {
  tab.click("Bite!")
  wait(2s)
}

pub fn win(tab: BrowserTab, pegs: [Spot]) {
  press_pegs(tab, pegs)
  bite_and_wait(tab)
  expect tab.is_visible("Next level")
}

// What a screen reader calls each match.
pub fn labels(tab: BrowserTab, selector: Str) -> List<Text> {
  List.filled_by(
    tab.count(css(selector)),
    i => tab.name_of(css(":nth-child({i + 1} of {selector})")),
  )
}

pub fn heading(tab: BrowserTab) -> Text { tab.texts(css("hgroup > *")).join(": ") }

// Winds by the keyboard, which needs no real browser.
pub fn press_pegs(tab: BrowserTab, pegs: [Spot]) {
  for peg in pegs { tab.press_in(words.peg_name(peg), "enter") }
}

// The letters of the sausages that are drawn in an element, which has a child for each.
pub fn drawn_links(tab: BrowserTab, parent: Str) -> Text {
  var letters = ""
  for child in 1..=tab.count(css("{parent} > *")) {
    for flavor in Flavor.all {
      if tab.count(css("{parent} > :nth-child({child}) .{flavor.name}")) == 1 {
        letters.push_char(flavor.letter)
      }
    }
  }

  letters
}

// A click in a dialog needs a real browser, so this and `award` use the keyboard there.
pub fn go_to_level(tab: BrowserTab, number: Int) {
  tab.click("Programme")
  tab.press_in(css(".entry[href$='?level={number}']"), "enter")
}

pub type Award = no_award | tick | star

// What the programme shows beside a level.
pub fn award(tab: BrowserTab, number: Int) -> Award {
  tab.click("Programme")
  entry = ".entry[href$='?level={number}']"
  expect tab.count(css(entry)) == 1
  marks = (tab.count(css("{entry} .award")), tab.count(css("{entry} .star")))
  tab.press_in("Close", "enter")
  match marks {
    (0, _) => :no_award
    (_, 0) => :tick
    else => :star
  }
}

pub fn solved_levels(tab: BrowserTab) -> List<Text> {
  tab.click("Programme")
  solved = tab.texts(css(".entry:has(.award)"))
  tab.click("Close")
  solved
}

// Stores these levels as won with no star, and a hinted last win for each.
pub fn store_wins(tab: BrowserTab, numbers: [LevelNumber]) {
  bills = numbers.map(number => Bill.level(number))
  tab.store(:local, "progress", json.encode(Progress {
    solved: Set.of(bills.map(it => it.label())),
  }))

  for bill in bills {
    tab.store(:local, "unfinished/answer/{bill.label()}", json.encode(stored_answer(bill, true)))
  }
}

// On level 18, these make two fours, and leave a piece of 19.
pub fn wind_two_fours(tab: BrowserTab) {
  for peg in [
    "2 below the line, hole 5",
    "1 below the line, hole 5",
    "2 above the line, hole 4",
    "2 below the line, hole 2",
  ] {
    tab.press_in("Peg {peg}", "enter")
  }
}

pub fn chalk(tab: BrowserTab, joints: [Int]) {
  for joint in joints { tab.click(css("#joint-{joint}")) }
}

// What a screen reader calls each chalked joint.
pub fn marks(tab: BrowserTab) -> List<Text> {
  var names = List<Text>()
  for joint in 1..=tab.count(css(".joint")) {
    target = css("#joint-{joint}")
    if tab.attribute(target, "aria-pressed") == "true" { names.push(tab.name_of(target)) }
  }

  names
}

pub fn plan_summary(tab: BrowserTab) -> Text { tab.texts(css(".summary span")).join(" ") }

pub fn expect_in_sight(tab: BrowserTab, target: Str, width: Int, height: Int) {
  boxes = tab.bounding_boxes(target)
  expect not boxes.is_empty()
  for box in boxes {
    expect box.x >= 0.0 and box.x + box.width <= F64(width)
    expect box.y >= 0.0 and box.y + box.height <= F64(height)
  }
}
