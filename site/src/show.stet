// The level that's being played.
import icons { Icon }
import router
import ./game
import ./ledge { Ledge }
import ./shield
import ./slate { Slate }
import ./stage { Stage }
import ./tickets { Tickets }
import ./words

pub view Show() {
  <main class="show">
    <hgroup>
      <p>{game.round.bill.label()}</p>
      <h2>{game.round.level.title}</h2>
    </hgroup>
    <Tickets tally={game.forecast} is_counted={game.tally is not none}/>
    <div class="booth">
      <div class="awning"></div>
      <Stage round={game.round} on.control={game.run(value)}/>
      <Ledge wound={game.round.wound} forecast={game.forecast}/>
    </div>
    <div class="prompt-corner">
      <p class="remark" role="status">{words.remark(game.round)}</p>
      if game.tally is some(tally) {
        if tally.is_sold_out() {
          <Applause/>
        } else {
          <button class="big tie-up" autofocus on.click={game.run(:tie_up)}>
            "Tie them up and try again"
          </button>
          <HowIWon/>
        }
      } else {
        <WindingButtons/>
      }
    </div>
    <Slate
      round={game.round}
      on.toggle_mark={game.run(:toggle_mark(value))}
      on.wipe={game.run(:wipe_chalk)}
    />
  </main>
}

fn go_on(click: PointerEvent) {
  shield.raise(click)
  router.push(game.round.bill.next().address())
}

view Applause() {
  // The slot has a notice too, but once that's dismissed, it stays away until a save succeeds.
  if game.is_win_unsaved {
    <p class="unsaved" role="alert">"This win couldn't be saved on this device."</p>
  }
  <button class="big" autofocus on.click={go_on(event)}>
    "Next level" <Icon name={icons.arrow_right}/>
  </button>
  <div class="tools">
    <button on.click={game.run(:tie_up)}><Icon name={icons.undo_2}/>"See my winding"</button>
    <HowIWon/>
  </div>
}

view WindingButtons() {
  <button class="big bite" disabled={game.round.phase != :winding} on.click={game.run(:bite)}>
    "Bite!"
  </button>
  <div class="tools">
    <button disabled={not game.round.can_unwind()} on.click={game.run(:unwind)}>
      <Icon name={icons.undo_2}/>"Unwind"
    </button>
    <button disabled={not game.round.can_unwind()} on.click={game.run(:start_over)}>
      <Icon name={icons.rotate_ccw}/>"Start over"
    </button>
    <button disabled={game.round.phase != :winding} on.click={game.run(:hint)}>
      <Icon name={icons.lightbulb}/>"Hint"
    </button>
    <HowIWon/>
  </div>
}

view HowIWon() {
  if game.round.last_win is not none {
    <button
      class="how-i-won"
      disabled={not game.round.can_show_win()}
      on.click={game.run(:show_win)}
    >
      <Icon name={icons.trophy}/>"How I won"
    </button>
  }
}
