import json
import ./programme { LevelNumber }
import ./samples { at, second_answer, stored_answer }

type Move =
  | choose(peg: u8)
  | drag_over(peg: u8)
  | pull(Heading)
  | unwind
  | start_over
  | hint
  | next_phase
  | toggle_mark(joint: u8)
  | wipe_chalk
  | show_win

fn make(edit round: Round, move: Move) {
  pegs = copy round.wound.board.pegs
  match move {
    :choose(peg) => round.choose(pegs[Int(peg) % pegs.size])
    :drag_over(peg) => round.drag_over(pegs[Int(peg) % pegs.size])
    :pull(heading) => round.pull(heading)
    :unwind => round.step_back()
    :start_over => round.start_over()
    :hint => round.ask_for_hint()
    :next_phase => round.next_phase()
    :toggle_mark(joint) => round.toggle_mark(Int(joint) % 30)
    :wipe_chalk => round.wipe_chalk()
    :show_win => round.show_win()
  }
}

test "no move disturbs a bite, and the count has every sausage" (
  number: LevelNumber,
  moves: List<Move>,
) {
  set_time_limit(2m)
  var round = Round(:level(number), false, none)
  for move in moves {
    before = copy round
    make(edit round, move)
    if before.phase != :winding and move != :next_phase { expect round == before }
    expect round.was_hinted or not before.was_hinted
    if round.tally() is some(tally) {
      expect tally.pieces.flat_map(piece => piece.links) == round.level.start().board.links
    }
  }
}

test "a round goes just as it would have without chalk, hints and all" (
  number: LevelNumber,
  moves: List<Move>,
) {
  set_time_limit(2m)
  var chalked = Round(:level(number), false, none), plain = Round(:level(number), false, none)
  chalked.toggle_mark(2)
  for move in moves {
    make(edit chalked, move)
    if move is not :toggle_mark(_) | :wipe_chalk { make(edit plain, move) }
    expect Round { ..chalked, chalk: no_chalk } == plain and chalked.tally() == plain.tally()
  }
}

test "any winding comes back from its stored text, joint for joint" (
  number: LevelNumber,
  choices: List<u8>,
) {
  var round = Round(:level(number), false, none)
  for choice in choices {
    longer = round.wound.extensions()
    if longer.is_empty() { break }
    round.choose(longer[Int(choice) % longer.size].tip())
    stored = json.decode<StoredWinding>(json.encode(round.stored_winding()))
    expect Round(:level(number), false, stored) == round
  }
}

test "a stored winding that can't be wound whole starts at the hook, and keeps its hint" {
  (hook, near, far) = (at(2, 2), at(6, 2), at(10, 2))
  whole = Round(:level(2), false, StoredWinding {
    level: "Level 2",
    pegs: [hook, near],
    was_hinted: false,
  })

  expect whole.wound.laid_count() == 2
  unlawful: List<List<Spot>> = [
    [],
    [near, far],
    [hook, near, at(8, 2)],
    [hook, near, hook],
    [hook, near, near],
    [hook, far],
    [hook, at(7, -1)],
    [hook, near, far, at(7, -1), at(11, -1)],
    [hook, at(Int.max_value(), -Int.max_value())],
  ]
  for pegs in unlawful {
    round = Round(:level(2), false, StoredWinding { level: "Level 2", pegs, was_hinted: true })
    expect round.wound.laid_count() == 0 and round.was_hinted
  }
}

test "another level's stored winding isn't taken up, even where it could be wound" {
  stored = StoredWinding { level: "Encore 2", pegs: [at(2, 2), at(6, 2)], was_hinted: false }
  expect Round(:level(2), false, stored).wound.laid_count() == 0
}

// Players' browsers hold this text.
test "a stored winding from the first version that kept them still opens" {
  stored = json.decode<StoredWinding>(
    `{"level":"Level 1","pegs":[{"column":4,"row":2},{"column":8,"row":-2}],"was_hinted":true}`
  )
  round = Round(:level(1), false, stored)
  expect round.wound.wound_pegs() == [at(4, 2), at(8, -2)] and round.was_hinted
}

test "whatever moves came first, the last win can be shown, with its hint" (
  number: LevelNumber,
  was_hinted: Bool,
  moves: List<Move>,
) {
  set_time_limit(2m)
  bill = Bill.level(number)
  var round = Round(bill, false, none, last_win: stored_answer(bill, was_hinted))
  expect round.wound.laid_count() == 0 and not round.was_hinted

  // The moves may win the level again, and then that win is the last.
  var is_last_win_hinted = was_hinted
  for move in moves {
    make(edit round, move)
    if round.phase != :winding and round.forecast().is_sold_out() {
      is_last_win_hinted = round.was_hinted
    }
  }

  while round.phase != :winding { round.next_phase() }
  before = copy round
  round.show_win()
  expect round.forecast().is_sold_out() and not round.can_show_win() and round.chalk == before.chalk
  is_shown = round.wound != before.wound
  expect round.was_hinted == (before.was_hinted or (is_shown and is_last_win_hinted))
}

test "a win by hand replaces a hinted last win, so showing it is no hint" {
  var round = Round(:level(2), false, none, last_win: stored_answer(:level(2), true))
  for peg in second_answer { round.drag_over(peg) }
  for _ in Phase.all { round.next_phase() }
  round.step_back()
  round.show_win()
  expect round.forecast().is_sold_out() and not round.was_hinted
}

test "a stored last win is dropped unless it's this level's, is lawful and wins" {
  stored = stored_answer(:level(2), true)
  expect Round(:level(2), false, none, last_win: stored).can_show_win()
  for damaged in [
    StoredWinding { ..stored, level: "Encore 2" },
    StoredWinding { ..stored, pegs: [] },
    StoredWinding { ..stored, pegs: stored.pegs[..1] },
    StoredWinding { ..stored, pegs: stored.pegs[..3] },
    StoredWinding { ..stored, pegs: stored.pegs[1..] },
    StoredWinding { ..stored, pegs: stored.pegs + [stored.pegs[1]] },
    StoredWinding { ..stored_answer(:level(1), true), level: "Level 2" },
  ] {
    expect Round(:level(2), false, none, last_win: damaged) == Round(:level(2), false, none)
  }
}

test "a win becomes the last win at its count, and a miss leaves that alone" {
  var round = Round(:level(1), false, stored_answer(:level(1), false))
  answer = copy round.wound
  for _ in 0..3 {
    expect round.last_win is none
    round.next_phase()
  }

  expect round.last_win == LastWin { wound: answer, was_hinted: false }
  round.next_phase()
  round.step_back()
  for _ in 0..4 { round.next_phase() }
  round.show_win()
  expect round.wound == answer
}
