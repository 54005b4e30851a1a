// How the page fits each size of window.
import test_tabs { BrowserTab, css, open_tab, role }
import ./playing {
  bite_and_wait, expect_in_sight, is_wound_round, open_on_touch_screen, win, wind_two_fours,
}
import ./samples { answer_to, first_answer }

with test_tabs

test "the largest level fits a phone, a tablet and a laptop's window" {
  tab = open_tab("/?level=18")
  (width, height) = each((360, 800), (820, 1180), (1280, 720))
  tab.resize(width, height)
  expect not tab.overflows_horizontally(css("html"))
  for part in [".booth", ".tools"] {
    box = tab.bounding_box(css(part))
    expect box.y + box.height <= F64(height)
  }
}

test "the stage, the ledge, the orders, Bite! and the plan are in sight together" {
  set_time_limit(2m)
  (width, height, has_touch) = each(
    (800, 380, true),
    (800, 380, false),
    (667, 375, true),
    (667, 375, false),
    (390, 800, true),
    (1024, 768, true),
    (1280, 720, false),
  )
  tab = if has_touch { open_on_touch_screen(18, width, height) } else { open_tab("/?level=18") }
  tab.resize(width, height)
  wind_two_fours(tab)
  tab.click("Hint")
  expect_in_sight(
    tab,
    css("h1, #stage, .ledge, .measures span, .buyer, .ticket, .bite, .slate"),
    width,
    height,
  )
  expect not tab.overflows_horizontally(css("html"))
}

fn expect_all_in_sight(tab: BrowserTab, width: Int, height: Int) {
  parts = "h1, #stage, .ledge, .measures span, .ticket, .big, .tools button, .how-i-won, .slate"
  expect_in_sight(tab, css(parts), width, height)
  expect tab.count(css(".ticket")) == 7 and tab.is_visible("How I won")
  expect not tab.overflows_horizontally(css("html"))
}

test "on a phone, the largest level is all in sight with How I won, and after a win or a miss" {
  set_time_limit(2m)
  (width, height) = each((390, 800), (800, 380), (667, 375))
  tab = open_on_touch_screen(18, width, height)
  answer = answer_to(:level(18))
  win(tab, answer)
  expect_all_in_sight(tab, width, height)
  tab.reload()
  expect_all_in_sight(tab, width, height)
  tab.tap("How I won")
  expect is_wound_round(tab, answer)
  expect_all_in_sight(tab, width, height)
  tab.tap("Unwind")
  bite_and_wait(tab)
  expect tab.is_visible("Tie them up and try again")
  expect_all_in_sight(tab, width, height)
}

// Where the booth and the slate are while the string is wound, and after a miss.
fn places(tab: BrowserTab) -> List<(F64, F64)> {
  before = tab.bounding_boxes(css(".booth, .slate"))
  bite_and_wait(tab)
  (before + tab.bounding_boxes(css(".booth, .slate"))).map(box => (box.y, box.height))
}

test "on a phone, How I won pushes nothing down" {
  set_time_limit(2m)
  (width, height) = each((320, 800), (390, 800), (800, 380), (667, 375))
  tab = open_on_touch_screen(1, width, height)
  without_button = places(tab)
  tab.reload()
  win(tab, first_answer)
  tab.reload()
  expect tab.is_visible("How I won") and places(tab) == without_button
}

// Narrowing the window moves the line breaks, so this leaves out the spaces.
// It leaves out the slate too, since that's a panel in a narrow window. slate.tests compares those.
fn all_words(tab: BrowserTab) -> Text {
  slate = tab.texts(css(".slate")).join("")
  tab.texts(css(".theatre")).join("").replace(slate, "").replace(" ", "")
}

test "a narrow window says all that a wide one does" {
  tab = open_tab("/?level=18")
  tab.click(each("Hint", "Programme", "How to play"))
  wide = all_words(tab)
  for width in [700, 560, 320] {
    tab.resize(width, 600)
    expect all_words(tab) == wide
  }
}

test "the help lists the keys in a narrow window" {
  tab = open_tab("/")
  tab.resize(600, 700)
  tab.click("How to play")
  expect tab.has_text(role(:dialog), "Pull up and right")
}

test "the slate is behind the Chalk button in a window that's at most 700 wide or 600 high" {
  tab = open_tab("/?level=18")
  (width, height, is_on_page) =
    each((701, 800, true), (1280, 601, true), (700, 800, false), (1280, 600, false))
  tab.resize(width, height)
  expect tab.is_visible("Joint 1") == is_on_page
    and tab.is_visible(css(".opener")) == not is_on_page
  if not is_on_page { tab.click("Chalk") }
  expect tab.is_visible("Joint 1")
}

test "in a low window, the orders are beside the booth from 660 wide, and otherwise above it" {
  tab = open_tab("/?level=18")
  (width, is_beside) = each((660, true), (659, false))
  tab.resize(width, 400)
  (booth, orders) = (tab.bounding_box(css(".booth")), tab.bounding_box(css(".tickets")))
  expect (orders.x >= booth.x + booth.width) == is_beside
  expect (orders.y + orders.height <= booth.y) == not is_beside
}
