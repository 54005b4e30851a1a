// The state of the game, and the steps that change it.
import router
import storage
import ./controls { Control }
import ./kept_chalk
import ./memory
import ./programme { Bill }
import ./progress { Progress, read_whole, save_key }
import ./round { Round, is_won }
import ./shelf
import ./sounds

live saved = storage.slot(save_key, Progress {})
pub live progress = @saved.value

// Only a win is saved in this slot, so this is about the latest one.
pub live is_win_unsaved = @saved.has_failed

// This is fixed when the page opens, so that a win doesn't whisk its own level away.
var opening_bill = @progress.first_unsolved(:level(1))

live wanted_bill =
  programme.read_bill(router.query("level"), router.query("encore")) else @opening_bill

pub var round = opening_round()
pub live forecast = @round.forecast()
pub live tally = @round.tally()

fn opening_round() -> Round { begin_visit(@wanted_bill) }

fn begin_visit(bill: Bill) -> Round {
  claim result.was_hinted or memory.is_hinted(bill) returned false

  // A last win may have been stored though the win itself couldn't be saved.
  last_win = if @progress.has_solved(bill) { memory.kept_last_win(bill) } else { none }
  Round(
    bill,
    memory.is_hinted(bill),
    memory.kept_winding(bill),
    chalk: kept_chalk.recall(bill),
    last_win: last_win,
  )
}

task follow_address {
  restart on @wanted_bill

  // Going to a level stores nothing, so it changes no level's winding, hint or chalk.
  claim never uses Storage.set

  if @round.bill == @wanted_bill { return }
  take_bite.stop()
  @round = begin_visit(@wanted_bill)
}

// An encore is shared by its link, so one that the game picks up by itself needs its address.
task name_opening_encore {
  if @round.bill is :encore(_) { router.replace(@round.bill.address()) }
}

pub fn run(control: Control) {
  before = @round
  carry_out(control)
  memory.keep_changes(before, @round)
  if @round.has_moved_since(before) { sounds.pluck(@round.wound.laid_count()) }
}

fn carry_out(control: Control) {
  match control {
    :choose(peg) => @round.choose(peg)
    :drag_over(peg) => @round.drag_over(peg)
    :pull(heading) => @round.pull(heading)
    :unwind => @round.step_back()
    :start_over => @round.start_over()
    :show_win => @round.show_win()
    :hint => give_hint()
    :bite => if @round.phase == :winding { take_bite() }
    :tie_up => if @round.phase == :counted { @round.next_phase() }
    :toggle_mark(joint) => @round.toggle_mark(joint)
    :wipe_chalk => @round.wipe_chalk()
  }
}

fn give_hint() {
  claim after Round.ask_for_hint(asked) returned _ { memory.keep_hint(asked.bill) called }

  if @round.phase != :winding { return }
  @round.ask_for_hint()
  memory.keep_hint(@round.bill)
}

action take_bite() {
  skip if running

  // A win is saved at once, in case the player leaves before the count.
  is_win = @round.level.is_solved_by(@round.wound)
  if is_win {
    // Another tab may have had a hint since the round began.
    if memory.is_hinted(@round.bill) { @round.count_hint() }
    save_win(@round)
  }

  @round.next_phase()
  sounds.growl()
  await sleep(650ms)
  @round.next_phase()
  sounds.snap()
  await sleep(750ms)
  @round.next_phase()
  if is_win { sounds.fanfare() } else { sounds.groan() }
}

fn save_win(won: Round) {
  proved require is_won(won)

  memory.forget(won.bill)
  if not try_to_save(won) { shelf.lend_room(won.bill, () => try_to_save(won)) }

  // This comes last, so that it can't take the win's room.
  memory.keep_win(won)
}

// Returns false if the win wasn't saved.
fn try_to_save(won: Round) -> Bool {
  proved require is_won(won)

  @saved.change(it => it.record_win(won))
  if @saved.has_failed { save_with_other_tabs_wins() }
  not @saved.has_failed
}

// Once a save hasn't fitted, the slot refuses every change that would erase what another tab has
// saved since. Saving both tabs' wins together gets it going again.
fn save_with_other_tabs_wins() {
  var both = match Storage.get(:local, save_key) {
    none => Progress {}
    some(text) => read_whole(text) else return
  }

  both.merge(@progress)
  @saved.set(both)
}
