import json
import test_tabs { BrowserTab, css, open_blank_tab, role, wait }
import ./playing { award, expect_in_sight, heading }
import ./progress { Progress }

with test_tabs

fn open_with_save(save: Str) -> BrowserTab {
  tab = open_blank_tab()
  tab.store(:local, "progress", save)
  tab.visit("/")
  tab
}

test "the programme lists the won encores and the first unsolved one, in order" {
  tab = open_with_save(
    `{"solved":["Encore 10","Level 3","Encore 1","Encore 2"],"starred":["Encore 10"]}`
  )
  expect heading(tab) == "Level 1: First Bite" and award(tab, 3) == :tick
  tab.click("Programme")
  expect tab.texts(css(".encores a")) == ["Encore 1", "Encore 2", "Encore 3", "Encore 10"]
  expect tab.texts(css(".encores a:has([aria-label=Solved])")) == ["Encore 1", "Encore 2"]
  expect tab.texts(css(".encores a:has(.star)")) == ["Encore 10"]
  expect tab.texts(css(".encores a:not(:has(.award))")) == ["Encore 3"]
  tab.click(css(".encores a:last-child"))
  expect tab.address() == "/?encore=10" and heading(tab).starts_with("Encore 10: ")
}

test "with hundreds of encores on a phone, the last can be chosen, and Close stays in sight" {
  set_time_limit(2m)
  solved = Set.of(List.filled_by(300, i => "Encore {i + 1}"))
  tab = open_with_save(json.encode(Progress { solved }))
  (width, height) = each((390, 800), (320, 568), (667, 375))
  tab.resize(width, height)
  tab.click("Programme")
  expect tab.texts(css(".encores a")) == List.filled_by(301, i => "Encore {i + 1}")
  expect not tab.overflows_horizontally(css("html"))
    and not tab.overflows_horizontally(role(:dialog))
  expect tab.bounding_boxes(css(".encores a"))
    .all(box => box.x >= 0.0 and box.x + box.width <= F64(width) and box.height >= 40.0)

  tab.scroll_by(role(:dialog), 0.0, 100_000.0)
  wait(1s)
  for target in ["Encore 301", "Close"] { expect_in_sight(tab, target, width, height) }
  tab.click("Close")
  expect not tab.is_visible(role(:dialog))
  tab.click("Programme")
  tab.click("Encore 301")
  expect heading(tab).starts_with("Encore 301: ") and not tab.is_visible(role(:dialog))
}
