// One level being played.
import icons { Icon }
import ./ledge { Ledge }
import ./level { Level }
import ./round { Round }
import ./stage { Stage }
import ./tickets { Tickets }
import ./words

pub view Show(level: Level) {
  var round = Round(level)
  live tally = @round.tally()

  action take_bite() {
    skip if running

    if @round.phase != :winding { return }
    @round.next_phase()
    await sleep(650ms)
    @round.next_phase()
    await sleep(750ms)
    @round.next_phase()
  }

  fn tie_up() {
    if @round.phase == :counted { @round.next_phase() }
  }

  <main class="show">
    <hgroup>
      <h2>{level.title}</h2>
    </hgroup>
    <Tickets orders={level.orders} tally={@tally}/>
    <div class="booth">
      <div class="awning"></div>
      <Stage round={@round} on.choose={@round.choose(value)}/>
      <Ledge wound={@round.wound}/>
    </div>
    <div class="prompt-corner">
      <p class="remark" role="status">{words.remark(@round)}</p>
      if @tally is some(tally) {
        <button class="big" autofocus on.click={tie_up()}>
          if tally.is_sold_out() { "Play it again" } else { "Tie them up and try again" }
        </button>
      } else {
        <button class="big bite" disabled={@round.phase != :winding} on.click={take_bite()}>
          "Bite!"
        </button>
      }
      <div class="tools">
        <button disabled={not @round.can_unwind()} on.click={@round.step_back()}>
          <Icon name={icons.undo_2}/>"Unwind"
        </button>
        <button disabled={not @round.can_unwind()} on.click={@round.start_over()}>
          <Icon name={icons.rotate_ccw}/>"Start over"
        </button>
      </div>
    </div>
  </main>
}
