// The state of the game, and the steps that change it.
import ./controls { Control }
import ./programme
import ./round { Round }

pub var round = Round(programme.scripts[0].level())
pub live tally = @round.tally()

pub fn run(control: Control) {
  match control {
    :choose(peg) => @round.choose(peg)
    :drag_over(peg) => @round.drag_over(peg)
    :pull(heading) => @round.pull(heading)
    :unwind => @round.step_back()
    :start_over => @round.start_over()
    :bite => if @round.phase == :winding { take_bite() }
    :tie_up => if @round.phase == :counted { @round.next_phase() }
  }
}

action take_bite() {
  skip if running

  @round.next_phase()
  await sleep(650ms)
  @round.next_phase()
  await sleep(750ms)
  @round.next_phase()
}
