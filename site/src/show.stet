// The level that's being played.
import icons { Icon }
import ./game
import ./ledge { Ledge }
import ./stage { Stage }
import ./tickets { Tickets }
import ./words

pub view Show() {
  <main class="show">
    <hgroup>
      <h2>{game.round.level.title}</h2>
    </hgroup>
    <Tickets orders={game.round.level.orders} tally={game.tally}/>
    <div class="booth">
      <div class="awning"></div>
      <Stage
        round={game.round}
        on.choose={game.run(:choose(value))}
        on.drag_over={game.run(:drag_over(value))}
      />
      <Ledge wound={game.round.wound}/>
    </div>
    <div class="prompt-corner">
      <p class="remark" role="status">{words.remark(game.round)}</p>
      if game.tally is some(tally) {
        <button class="big" autofocus on.click={game.run(:tie_up)}>
          if tally.is_sold_out() { "Play it again" } else { "Tie them up and try again" }
        </button>
      } else {
        <WindingButtons/>
      }
    </div>
  </main>
}

view WindingButtons() {
  <button class="big bite" disabled={game.round.phase != :winding} on.click={game.run(:bite)}>
    "Bite!"
  </button>
  <div class="tools">
    <button disabled={not game.round.can_unwind()} on.click={game.run(:unwind)}>
      <Icon name={icons.undo_2}/>"Unwind"
    </button>
    <button disabled={not game.round.can_unwind()} on.click={game.run(:start_over)}>
      <Icon name={icons.rotate_ccw}/>"Start over"
    </button>
  </div>
}
