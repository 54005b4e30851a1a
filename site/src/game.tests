import test_tabs { css, open_blank_tab, open_tab, role, wait }
import ./encore
import ./playing {
  bite_and_wait, drawn_links, heading, labels, open_in_silence, press_pegs, remark, solved_levels,
  store_wins, win, wound_count,
}
import ./samples { answer_to, at, eighth_answer, first_answer, second_answer }
import ./sketch
import ./words

with test_tabs

test "every level can be won on the page, one after another" {
  set_time_limit(2m)
  tab = open_in_silence("/")
  for index, script in programme.scripts {
    expect heading(tab) == "Level {index + 1}: {script.title}"
    win(tab, answer_to(:level(index + 1)))
    tab.click("Next level")
  }

  titles = List.filled_by(18, i => "{i + 1} {programme.scripts[i].title}")
  expect solved_levels(tab) == titles and heading(tab).starts_with("Encore 1: ")
  tab.visit("/")
  expect tab.address() == "/?encore=1"
}

test "the brief's own order is two threes, a five and a spicy one" {
  tab = open_tab("/?level=8")
  expect tab.texts(css(".wish"))
    == ["3 of any kind", "3 of any kind", "5 of any kind", "4 with only spicy"]
  press_pegs(tab, eighth_answer)
  expect tab.name_of(css(".portion:first-child .links")) == "pork, spicy, spicy"
  ledge = [1, 2, 3, 4].map(piece => drawn_links(tab, ".portion:nth-child({piece}) .links"))
  expect ledge == ["pss", "pss", "ppppp", "ssss"]
  bite_and_wait(tab)
  expect labels(tab, ".lot") == [
    "A piece of 3 for Judy",
    "A piece of 3 for Joey the Clown",
    "A piece of 5 for Mr Punch",
    "A piece of 4 for The Devil",
  ]
  expect tab.count(css(".lot[aria-label$=Devil] .devil")) == 1
  expect tab.count(css(".lot[aria-label$=Punch] .punch")) == 1
}

test "a ticket pictures the flavor that it names, and crosses out one that's refused" {
  tab = open_tab("/?level=11")
  expect tab.texts(css(".ticket:has(.pudding) .wish"))
    == ["3 with only pudding", "3 with no pudding"]
  expect tab.texts(css(".ticket:has(.spicy) .wish")) == ["4 with exactly 1 spicy"]
  expect tab.texts(css(".ticket:has(.refusal) .wish")) == ["3 with no pudding"]
}

test "pieces of the right lengths don't win if their contents are wrong" {
  tab = open_tab("/?level=7")
  press_pegs(tab, [at(9, -1), at(11, 1), at(9, 1), at(6, -2)])
  bite_and_wait(tab)
  expect tab.texts(css(".lot")) == ["3", "3", "2"]
  expect remark(tab) == "Oh dear! 3 pieces, and 2 of 3 orders filled."
  expect tab.texts(css(".let_down .customer")) == ["The Devil"]
}

test "a win is remembered, and the game picks up at the next level" {
  tab = open_tab("/")
  bite_and_wait(tab)
  expect solved_levels(tab).is_empty()
  tab.click("Tie them up and try again")
  win(tab, first_answer)
  expect heading(tab) == "Level 1: First Bite"
  tab.reload()
  expect heading(tab) == "Level 2: The Sidestep" and solved_levels(tab) == ["1 First Bite"]
}

test "leaving in the middle of a bite keeps the win, and spares the next level" {
  tab = open_tab("/")
  press_pegs(tab, first_answer)
  tab.click("Bite!")
  tab.click("Programme")
  tab.click("5 Fair Shares")
  wait(5s)
  expect heading(tab) == "Level 5: Fair Shares" and not tab.is_visible(role(:dialog))
  expect tab.is_enabled("Bite!") and solved_levels(tab) == ["1 First Bite"]
  tab.back()
  expect heading(tab) == "Level 1: First Bite" and wound_count(tab) == 0
}

test "two tabs that bite at the same time both keep their wins" {
  (first, second) = (open_tab("/?level=1"), open_tab("/?level=2"))
  press_pegs(first, first_answer)
  press_pegs(second, second_answer)
  first.click("Bite!")
  bite_and_wait(second)
  expect solved_levels(first) == ["1 First Bite", "2 The Sidestep"]
}

test "a nonsensical address or a damaged save opens the first level" {
  tab = open_blank_tab()
  tab.store(:local, "progress", "sausages")
  tab.visit(
    each("/?level=0", "/?level=19", "/?level=x", "/?encore=-1", "/?encore=99999999999999999999")
  )
  expect heading(tab) == "Level 1: First Bite"
}

test "an address with a level ignores its encore, even if there's no such level" {
  tab = open_tab("/?level=3&encore=5")
  expect heading(tab) == "Level 3: The Long Way Round"
  tab.visit("/?level=19&encore=5")
  expect heading(tab) == "Level 1: First Bite"
  store_wins(tab, [1, 2])
  tab.reload()
  expect heading(tab) == "Level 3: The Long Way Round"
}

test "an encore can be won, and then the programme offers the next" {
  tab = open_tab("/")
  tab.click("Programme")
  tab.click("Encore 1")
  expect tab.address() == "/?encore=1" and heading(tab) == "Encore 1: {encore.invent(1).title}"
  win(tab, answer_to(:encore(1)))
  expect remark(tab).starts_with("That's the way to do it!")
  tab.click("Programme")
  tab.click("Encore 2")
  expect heading(tab) == "Encore 2: {encore.invent(2).title}"
}

// encore.tests runs as native code, so this is what fixes an encore as a browser makes it up.
test "a shared link opens the same encore, whatever the player has won" {
  tab = open_blank_tab()
  tab.store(:local, "progress", each("\{}", `{"solved":["Level 1","Encore 999999"]}`))
  tab.visit("/?encore=999999")
  expect heading(tab) == "Encore 999999: The Knotty Muddle"
  expect drawn_links(tab, ".string") == "hhhbpppbppbhhbbbp"
  expect tab.texts(css(".customer")) == ["The Devil", "The Constable", "Judy", "Toby the Dog"]
  expect tab.texts(css(".wish"))
    == ["7 with exactly 1 herb", "2 of any kind", "3 of any kind", "5 with exactly 3 herb"]

  board = """
     . . . 6 5 . o
    . o o . . . . .
     o o . 4 . 9 .
    ---------------
     2 . 3 . 8 7 .
    1 @ . . . . o o
     . . o . . . .
    """
  solution = sketch.read(board, "p".repeat(17)) else panic("the sample isn't a board")
  expect labels(tab, ".peg") == solution.board.pegs.map(words.peg_name)
  expect labels(tab, ".peg.hook") == ["Peg 2 below the line, hole 2"]
  press_pegs(tab, solution.wound_pegs())
  bite_and_wait(tab)
  tab.click("Next level")
  expect heading(tab) == "Encore 1: The Royal Matinee"
}

test "nothing that's pressed at random breaks the page" {
  set_time_limit(2m)
  tab = open_tab(each("/", "/?level=18", "/?encore=4"))
  tab.run_random_steps(60)
}
