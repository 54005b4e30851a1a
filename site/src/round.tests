import ./programme { LevelNumber }

type Move =
  | choose(peg: u8)
  | drag_over(peg: u8)
  | pull(Heading)
  | unwind
  | start_over
  | hint
  | next_phase

fn make(edit round: Round, move: Move) {
  pegs = copy round.wound.board.pegs
  match move {
    :choose(peg) => round.choose(pegs[Int(peg) % pegs.size])
    :drag_over(peg) => round.drag_over(pegs[Int(peg) % pegs.size])
    :pull(heading) => round.pull(heading)
    :unwind => round.step_back()
    :start_over => round.start_over()
    :hint => round.ask_for_hint()
    :next_phase => round.next_phase()
  }
}

test "no move disturbs a bite, and the count has every sausage" (
  number: LevelNumber,
  moves: List<Move>,
) {
  set_time_limit(2m)
  var round = Round(:level(number), false)
  for move in moves {
    before = copy round
    make(edit round, move)
    if before.phase != :winding and move != :next_phase { expect round == before }
    expect round.was_hinted or not before.was_hinted
    if round.tally() is some(tally) {
      expect tally.pieces.flat_map(piece => piece.links) == round.level.start().board.links
    }
  }
}
