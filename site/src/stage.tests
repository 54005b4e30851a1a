// Where the stage draws the sausages.
import test_tabs { BrowserTab, css, open_tab, wait }
import ./playing { bite_and_wait, drawn_links, press_pegs, remark, win, wind_two_fours }
import ./samples { answer_to, at }

with test_tabs

// The middle of each sausage on the stage, to the nearest ten of the viewBox's units.
fn sausage_centers(tab: BrowserTab) -> List<(F64, F64)> {
  stage = tab.bounding_box(css("#stage"))
  tens = 94.0 / stage.width
  tab.bounding_boxes(css(".string .twist")).map(
    box => (
      ((box.x + box.width / 2.0 - stage.x) * tens).round() * 10.0,
      ((box.y + box.height / 2.0 - stage.y) * tens).round() * 10.0,
    )
  )
}

test "the sausages are drawn along the winding, and then in a row for each piece" {
  tab = open_tab("/?level=7")
  tab.set_reduced_motion(true)
  press_pegs(tab, [at(9, -1), at(11, 1), at(14, -2)])
  wait(1s)

  // The hook is at (290, 224), and the pegs at (466, 224), (554, 376) and (686, 148).
  expect sausage_centers(tab)[..7] == [
    (330.0, 220.0), (420.0, 220.0), (490.0, 260.0), (530.0, 340.0), (580.0, 340.0), (620.0, 260.0),
    (660.0, 190.0),
  ]
  expect drawn_links(tab, ".string") == "pppppsss"

  bite_and_wait(tab)
  expect sausage_centers(tab) == [
    (140.0, 220.0), (230.0, 220.0), (320.0, 220.0),
    (140.0, 300.0), (230.0, 300.0),
    (140.0, 380.0), (230.0, 380.0), (320.0, 380.0),
  ]
}

fn sausage_widths(tab: BrowserTab) -> List<F64> {
  tab.bounding_boxes(css(".string .twist")).map(box => box.width)
}

test "after a miss with a long piece, the others are as large as after a win" {
  tab = open_tab("/?level=18")
  tab.set_reduced_motion(true)
  wind_two_fours(tab)
  bite_and_wait(tab)
  missed = sausage_widths(tab)
  tab.click("Tie them up and try again")
  tab.click("Start over")
  win(tab, answer_to(:level(18)))
  served = sausage_widths(tab)
  expect remark(tab).starts_with("That's the way to do it!")
  for i in 0..8 { expect missed[i] >= served[i] }
}
