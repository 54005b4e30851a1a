import random
import test_tabs { BrowserTab, css, open_tab, role }
import ./playing { bite_and_wait, labels, open_in_silence, press_pegs, wind_two_fours }
import ./programme { Bill }
import ./samples { at }

with test_tabs

// What a screen reader hears under each piece.
fn takers(tab: BrowserTab) -> List<Text> {
  List.filled_by(tab.count(css(".portion")), i => {
    buyer = css(".portion:nth-child({i + 1}) .buyer")
    if tab.count(buyer) == 0 { "" } else { tab.name_of(buyer) }
  })
}

fn reserved(tab: BrowserTab) -> List<Text> { tab.texts(css(".ticket:has(.reserved) .customer")) }

test "the ledge and the tickets show who'd take each piece, and the bite serves them" {
  tab = open_tab("/?level=18")
  expect takers(tab) == [""] and reserved(tab).is_empty()
  wind_two_fours(tab)
  expect takers(tab) == ["For Toby the Dog", "For Judy", ""]
  expect tab.count(css(".portion:first-child .dog")) == 1
  expect reserved(tab) == ["Toby the Dog", "Judy"] and tab.count(role(:img, "Served")) == 0
  expect tab.count(role(:img, "Has a piece on the ledge")) == 2
  bite_and_wait(tab)
  expect labels(tab, ".lot")
    == ["A piece of 4 for Toby the Dog", "A piece of 4 for Judy", "A piece of 19 for nobody"]
  expect tab.texts(css(".ticket.pleased .customer")) == ["Toby the Dog", "Judy"]
  expect reserved(tab).is_empty()
}

test "a piece that nobody would take is flagged, and the last can have a customer" {
  tab = open_tab("/?level=7")
  press_pegs(tab, [at(9, -1), at(11, 1), at(9, 1), at(6, -2)])
  expect takers(tab) == ["For Mr Punch", "Unwanted", "For Judy"]
  expect reserved(tab) == ["Mr Punch", "Judy"]
}

test "after any winding, the bite serves just whom the ledge and the tickets showed" {
  set_time_limit(2m)
  var rng = random.new(each(0..6))
  tab = open_in_silence("/")
  for bill in [Bill.level(5), :level(13), :level(17), :encore(1 + rng.below(100))] {
    tab.visit("/{bill.address()}")
    var wound = bill.level_to_play().start()
    for _ in 0..3 + rng.below(8) {
      longer = wound.extensions()
      if not longer.is_empty() { wound = longer[rng.below(longer.size)] }
    }

    press_pegs(tab, wound.wound_pegs())
    (shown, tickets) = (takers(tab), reserved(tab))
    bite_and_wait(tab)
    lots = labels(tab, ".lot")
    expect lots.size == shown.size and tab.texts(css(".ticket.pleased .customer")) == tickets
    for i, lot in lots {
      buyer = lot.cut_text(" for ").1 else panic("a lot says who it's for")
      unsold = if i == lots.size - 1 { "" } else { "Unwanted" }
      expect shown[i] == if buyer == "nobody" { unsold } else { "For {buyer}" }
    }
  }
}
