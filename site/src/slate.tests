import test_tabs { BrowserTab, css, open_tab, role, wait }
import ./layout
import ./playing {
  award, bite_and_wait, chalk, click_pegs, expect_in_sight, labels, marks, open_on_touch_screen,
  plan_summary, press_pegs, remark, wound_count,
}
import ./samples { at }

with test_tabs

// Each planned piece's length, and what a screen reader hears of its customer or its flag.
fn planned(tab: BrowserTab) -> List<Text> {
  List.filled_by(tab.count(css(".planned-piece")), i => {
    cell = ".cell:nth-child({i + 1} of :has(.planned-piece))"
    length = tab.texts(css("{cell} b")).join("")
    buyer = css("{cell} .buyer")
    if tab.count(buyer) == 0 { length } else { "{length} {tab.name_of(buyer)}" }
  })
}

const no_plan = "Chalk the joints where you want the string to break."

test "a plan shows who'd take each piece, and says the same whether or not it can be wound" {
  tab = open_tab("/?level=7")
  expect planned(tab).is_empty() and plan_summary(tab) == no_plan and tab.count(css(".joint")) == 7
  chalk(tab, [3, 6])
  expect planned(tab) == ["3 For Mr Punch", "3 Unwanted", "2 For Judy"]
  expect tab.is_visible("The plan fills 2 of 3 orders.")
  chalk(tab, [6, 5])
  expect planned(tab) == ["3 For Mr Punch", "2 For Judy", "3 For The Devil"]
  expect plan_summary(tab) == "The plan fills 3 of 3 orders. The next mark is 3 sausages away."
  before = remark(tab)
  chalk(tab, [3, 2])
  expect planned(tab) == ["2 For Judy", "3 For Mr Punch", "3 For The Devil"]
  expect plan_summary(tab) == "The plan fills 3 of 3 orders. The next mark is 2 sausages away."
  expect remark(tab) == before and tab.count(css(".reserved")) == 0
  bite_and_wait(tab)
  expect remark(tab).starts_with("He bit thin air!")
  tab.click("Tie them up and try again")
  expect marks(tab) == ["Joint 2, ahead", "Joint 5, ahead"]
  tab.click("Wipe chalk")
  expect marks(tab).is_empty() and planned(tab).is_empty() and plan_summary(tab) == no_plan
}

test "earlier planned pieces come first, and the last is never flagged" {
  tab = open_tab("/?level=17")
  chalk(tab, [3, 6, 9, 20])
  expect planned(tab)
    == ["3 For Mr Punch", "3 For The Devil", "3 For Toby the Dog", "11 Unwanted", "3"]
  expect tab.is_visible("The plan fills 3 of 6 orders.")
}

test "a mark is ahead, and then met or missed, on the slate and on the stage" {
  tab = open_tab("/?level=2")
  chalk(tab, [2, 4, 5])
  expect marks(tab) == ["Joint 2, ahead", "Joint 4, ahead", "Joint 5, ahead"]
  expect tab.is_visible("The next mark is 2 sausages away.") and tab.count(css(".string-mark")) == 0
  press_pegs(tab, [at(5, -1)])
  expect marks(tab) == ["Joint 2, met", "Joint 4, ahead", "Joint 5, ahead"]
  expect tab.is_visible("The next mark is 1 sausage away.")
  press_pegs(tab, [at(7, -1)])
  expect marks(tab) == ["Joint 2, met", "Joint 4, missed", "Joint 5, ahead"]
  expect tab.is_visible("The next mark is 1 sausage away.")
  expect labels(tab, ".string-mark") == ["Joint 2, met", "Joint 4, missed"]
  for kind in ["ahead", "met", "missed"] { expect tab.count(css(".joint .{kind}")) == 1 }
  crossing = layout.point_of(at(4, 0))
  expect tab.attribute(css(".string-mark:has(.met)"), "transform")
    == "translate({crossing.x} {crossing.y})"
  tab.click("Unwind")
  expect marks(tab)[1] == "Joint 4, ahead" and labels(tab, ".string-mark") == ["Joint 2, met"]
  press_pegs(tab, [at(7, -1), at(10, 2)])
  expect marks(tab) == ["Joint 2, met", "Joint 4, missed", "Joint 5, met"]
  expect plan_summary(tab) == "The plan fills 2 of 3 orders."
  bite_and_wait(tab)
  expect award(tab, 2) == :star and tab.count(css(".string-mark")) == 0
  tab.click("See my winding")
  expect marks(tab).size == 3 and tab.count(css(".string-mark")) == 3
  tab.reload()
  expect marks(tab).is_empty() and wound_count(tab) == 0
}

test "a mark on a peg doesn't stop a click from going back to it" {
  tab = open_tab("/?level=2")
  chalk(tab, [3])
  click_pegs(tab, [at(5, -1), at(7, -1), at(5, -1)])
  expect wound_count(tab) == 1 and labels(tab, ".string-mark") == ["Joint 3, missed"]
}

test "the keyboard chalks and rubs out, and keeps its place" {
  tab = open_tab("/?encore=1")
  tab.focus("Joint 1")
  for key in ["left", "space", "right", "tab", "enter", "right", "space", "space"] {
    tab.press(key)
  }

  expect marks(tab) == ["Joint 1, ahead", "Joint 3, ahead"] and tab.is_focused("Joint 4")
  tab.press("end")
  expect tab.is_focused("Joint {tab.count(css(".string .sausage")) - 1}")
}

test "chalk can't be changed from the bite until the string is tied up again" {
  tab = open_tab("/?level=1")
  expect tab.is_disabled("Wipe chalk")
  chalk(tab, [2])
  tab.click("Bite!")
  for _ in 0..3 {
    expect tab.count(css(".joint:enabled")) == 0 and tab.is_disabled("Wipe chalk")
    wait(700ms)
  }

  wait(1s)
  tab.click("Tie them up and try again")
  expect tab.count(css(".joint:enabled")) == 7 and tab.is_enabled("Wipe chalk")
}

test "How to play explains chalk" {
  tab = open_tab("/")
  tab.click("How to play")
  expect tab.has_text(role(:dialog), "Chalk is no hint and costs no star")
}

test "a narrow window's panel says all that the slate does in a wide one" {
  tab = open_tab("/?level=18")
  chalk(tab, [4, 9])
  (joints, summary) = (tab.texts(css(".joints")), plan_summary(tab))
  tab.resize(each(700, 560, 320), 600)
  expect plan_summary(tab) == summary and not tab.is_visible("Joint 1")
  tab.click("Chalk")
  expect tab.texts(css(".joints")) == joints
  expect tab.texts(css(".panel .summary span")).join(" ") == summary
  tab.click("Wipe chalk")
  tab.press("escape")
  expect plan_summary(tab) == no_plan and tab.is_focused("Chalk")
}

test "on a phone, every joint is easy to hit with a finger, with the orders in sight" {
  set_time_limit(2m)
  (width, height) = each((390, 800), (800, 380), (667, 375))
  tab = open_on_touch_screen(18, width, height)
  expect_in_sight(tab, css(".opener"), width, height)
  tab.tap("Chalk")
  wait(1s)
  joints = tab.bounding_boxes(css(".joint"))
  expect joints.size == 26 and joints.all(box => box.width >= 44.0 and box.height >= 44.0)
  for joint in [4, 8, 13, 15, 18, 24] { tab.tap("Joint {joint}") }
  expect tab.has_text(role(:dialog), "The plan fills 7 of 7 orders.")
  expect tab.bounding_boxes(css(".joint")) == joints
  expect_in_sight(tab, css(".panel, .joint, .planned-piece, .ticket"), width, height)
  expect not tab.overflows_horizontally(css("html"))
    and not tab.overflows_horizontally(css(".panel"))
  panel = tab.bounding_box(css(".panel"))
  expect not tab.bounding_boxes(css(".ticket")).any(ticket => ticket.overlaps(panel))
  tab.tap("Done")
  expect plan_summary(tab) == "The plan fills 7 of 7 orders. The next mark is 4 sausages away."
}

test "every joint of the longest string can be chalked at once, and comes back" {
  set_time_limit(2m)
  tab = open_tab("/?level=18")
  chalk(tab, List.filled_by(26, i => i + 1))
  tab.reload()
  expect planned(tab) == List<Text>.filled(26, "1 Unwanted") + ["1"]
  expect plan_summary(tab) == "The plan fills 0 of 7 orders. The next mark is 1 sausage away."
}
