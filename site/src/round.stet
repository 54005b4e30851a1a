// One go at a level.
import ./bite { bite }
import ./chalk { Chalk, no_chalk }
import ./grid { Heading, Spot, leads_to }
import ./level { Level }
import ./programme { Bill }
import ./serving { is_exact }
import ./solver { Hint }
import ./stored_winding { StoredWinding }
import ./tally { Tally }
import ./winding { Snag, Winding, goes_on_to, is_lawful_pull, is_true_snag }

// A bite goes through these in order.
pub type Phase = winding | lunging | snapped | counted

// What the butcher has to say about the player's last move.
pub type Remark = patter | snagged(Snag) | no_peg_that_way | hinted(Hint)

// The winding of a level's latest win, and whether that win was hinted. How I won shows it.
pub data LastWin { wound: Winding, was_hinted: Bool }

pub type Round {
  pub readonly bill: Bill,
  pub readonly level: Level,
  pub readonly wound: Winding,
  pub readonly phase: Phase = :winding,
  pub readonly remark: Remark = :patter,
  pub readonly was_hinted: Bool = false,
  pub readonly chalk: Chalk,
  pub readonly last_win: LastWin?,
}
  // A win is saved under the bill, so that has to name the level that's being played.
  claim @level == @bill.level_to_play()
  claim @wound.board == @level.known_winding.board
  // No hint is on show without being counted.
  claim if @remark is :hinted(_) { @was_hinted }
  // A hint stays counted for the rest of the round, and no other move counts as one, except that
  // a hinted win brings its hint back with it.
  claim every method { @bill == old @bill and (@was_hinted or not old @was_hinted) }
  claim every method except [ask_for_hint, count_hint, show_win] { @was_hinted == old @was_hinted }
  // Every mark is between two sausages, and nothing but chalking and wiping changes the marks.
  claim every joint in @chalk.joints { 0 < joint < @wound.board.links.size }
  claim every method except [toggle_mark, wipe_chalk] { identical(@chalk, old @chalk) }
  // The last win's winding wins this level, and only a bite can change which that is.
  claim if @last_win is some(win) {
    win.wound.board == @wound.board and @level.is_solved_by(win.wound)
  }
  claim every method except [next_phase] { identical(@last_win, old @last_win) }
  // Once the crocodile has started, nothing changes but the bite's own progress.
  claim every method except [next_phase] {
    @phase == old @phase and if old @phase != :winding { identical(self, old self) }
  }

pub fn Round.new(
  bill: Bill,
  is_level_hinted: Bool,
  unfinished: StoredWinding?,
  chalk: Chalk? = none,
  last_win: StoredWinding? = none,
) -> Round {
  claim result.bill == bill and result.phase == :winding and result.remark == :patter
  claim result.was_hinted == (is_level_hinted or unfinished?.was_hinted == true)

  // The string is at the hook, unless it's the whole of a winding that was left on this level.
  claim result.wound.joints.size == 1
    or (unfinished is some(kept)
      and kept.level == bill.label()
      and kept.pegs == result.wound.wound_pegs())

  // The chalk comes back whole if the string has every joint that it names, and otherwise not at
  // all.
  claim if chalk is some(kept)
      and (every joint in kept.joints { 0 < joint < result.wound.board.links.size }) {
    result.chalk == kept
  } else {
    result.chalk.joints.is_empty()
  }

  // The last win is the whole of the one that was remembered for this level, with its hint.
  claim if result.last_win is some(win) {
    last_win == StoredWinding {
      level: bill.label(),
      pegs: win.wound.wound_pegs(),
      was_hinted: win.was_hinted,
    }
  }

  level = bill.level_to_play()
  var wound = level.start()
  if unfinished is some(kept) and kept.level == bill.label() {
    wound = Winding.through(wound.board, kept.pegs) else wound
  }

  Round {
    bill,
    wound,
    last_win: read_last_win(bill, level, last_win),
    level,
    was_hinted: is_level_hinted or unfinished?.was_hinted == true,
    chalk: if chalk is some(kept) and kept.fits(wound.board.links) { kept } else { no_chalk },
  }
}

fn read_last_win(bill: Bill, level: Level, stored: StoredWinding?) -> LastWin? {
  kept = try stored
  if kept.level != bill.label() { return none }
  wound = try Winding.through(level.known_winding.board, kept.pegs)
  if level.is_solved_by(wound) { LastWin { wound, was_hinted: kept.was_hinted } } else { none }
}

pub fn Round.stored_winding(self) -> StoredWinding {
  StoredWinding { level: @bill.label(), pegs: @wound.wound_pegs(), was_hinted: @was_hinted }
}

// Saving a round and taking it up again never sheds its hint, or brings back another winding.
pub proof fn comes_back_as_it_was(left: Round, bill: Bill, is_level_hinted: Bool, chalk: Chalk?) {
  claim if Round.new(bill, is_level_hinted, left.stored_winding(), chalk: chalk) returns back {
    (back.was_hinted or not left.was_hinted)
      and (back.wound.joints.size == 1
        or (bill == left.bill and back.wound.wound_pegs() == left.wound.wound_pegs()))
  }
}

// Remembering a win and showing it later never puts up another winding, or sheds that win's hint.
pub proof fn shows_the_win_as_it_was(
  won: Round,
  bill: Bill,
  is_hinted: Bool,
  unfinished: StoredWinding?,
) {
  claim if Round.new(bill, is_hinted, unfinished, last_win: won.stored_winding()) returns back
      and back.can_show_win() {
    shown = with_win_shown(back)
    bill == won.bill
      and shown.wound.wound_pegs() == won.wound.wound_pegs()
      and (shown.was_hinted or not won.was_hinted)
  }
}

spec fn with_win_shown(round: Round) -> Round {
  var shown = round
  shown.show_win()
  shown
}

// Pulls the string to a free peg, or takes it back to one that it's already round. Every move but
// `show_win` comes through here.
pub fn Round.choose(edit self, peg: Spot) {
  claim if old @phase == :winding {
    was = old @wound
    if is_lawful_pull(was, peg) {
      goes_on_to(was, peg, @wound) and @remark == :patter
    } else if was.board.pegs.has(peg) and was.joints.has(peg) {
      @wound.tip() == peg
        and @wound.joints == was.joints[..@wound.joints.size]
        and @remark == :patter
    } else {
      identical(@wound, was)
        and if was.board.pegs.has(peg) {
          @remark is :snagged(snag) and is_true_snag(snag, was, peg)
        }
    }
  }

  if @phase != :winding { return }
  @remark = :patter
  if @wound.joints.has(peg) { return @wound.unwind_to(peg) }
  @wound.wind_to(peg) catch snag { @remark = :snagged(snag) }
}

// A finger takes hold of the string at its end, or at a peg that it can reach.
pub fn Round.can_take_hold_at(self, peg: Spot) -> Bool {
  claim result == (peg == @wound.tip() or is_lawful_pull(@wound, peg))

  // That peg is chosen before anyone knows what the touch is for, so it mustn't take any off.
  claim if result {
    with_peg_chosen(self, peg).wound.joints.starts_with(@wound.joints)
  }

  peg == @wound.tip() or @wound.wound_to(peg) is not none
}

spec fn with_peg_chosen(round: Round, peg: Spot) -> Round {
  var chosen = round
  chosen.choose(peg)
  chosen
}

spec fn goes_back_one_peg(wound: Winding, shorter: Winding) -> Bool {
  shorter.tip() == wound.previous_peg()
    and shorter.joints.size <= wound.joints.size
    and shorter.joints == wound.joints[..shorter.joints.size]
}

// A drag passes over pegs that the player doesn't mean, so it only goes one peg forward or one peg
// back, and never complains.
pub fn Round.drag_over(edit self, peg: Spot) {
  claim if old @phase == :winding and is_lawful_pull(old @wound, peg) {
    goes_on_to(old @wound, peg, @wound)
  } else if old @phase == :winding and old @wound.previous_peg() == peg {
    goes_back_one_peg(old @wound, @wound)
  } else {
    identical(self, old self)
  }

  if @wound.previous_peg() == peg or @wound.wound_to(peg) is not none { @choose(peg) }
}

// Pulling back the way that the string came unwinds it.
pub fn Round.pull(edit self, heading: Heading) {
  claim every peg in old @wound.board.pegs {
    if old @phase == :winding
        and is_lawful_pull(old @wound, peg)
        and leads_to(old @wound.tip(), heading, peg) {
      goes_on_to(old @wound, peg, @wound)
    }
  }

  // The string moves only the way that it's pulled, and by no more than a peg.
  claim identical(@wound, old @wound)
    or (leads_to(old @wound.tip(), heading, @wound.tip())
      and (goes_back_one_peg(old @wound, @wound)
        or (is_lawful_pull(old @wound, @wound.tip())
          and goes_on_to(old @wound, @wound.tip(), @wound))))

  if @phase != :winding { return }
  match @wound.peg_toward(heading) {
    none => @remark = :no_peg_that_way
    some(peg) if @wound.joints.has(peg) and @wound.previous_peg() != peg =>
      @remark = :snagged(:already_wound)
    some(peg) => @choose(peg)
  }
}

pub fn Round.has_moved_since(self, earlier: Round) -> Bool { @wound.joints != earlier.wound.joints }

pub fn Round.can_unwind(self) -> Bool { @phase == :winding and @wound.laid_count() > 0 }

pub fn Round.step_back(edit self) {
  claim if old @can_unwind() { goes_back_one_peg(old @wound, @wound) }

  @choose(@wound.previous_peg() else return)
}

pub fn Round.start_over(edit self) {
  claim if old @phase == :winding { @wound.joints.size == 1 }

  @choose(copy @wound.board.hook)
}

pub fn Round.can_show_win(self) -> Bool {
  @phase == :winding and @last_win is some(win) and win.wound.joints != @wound.joints
}

// Puts the last win's winding on the pegs.
pub fn Round.show_win(edit self) {
  claim if old @phase == :winding
      and @last_win is some(win)
      and win.wound.joints != old @wound.joints {
    @wound == win.wound
      and @remark == :patter
      and @was_hinted == (old @was_hinted or win.was_hinted)
  } else {
    identical(self, old self)
  }

  // Biting what it shows wins again, and earns no star that the last win didn't.
  claim if @wound != old @wound {
    is_won(self) and (@was_hinted or @last_win?.was_hinted == false)
  }

  if not @can_show_win() { return }
  win = @last_win else panic("there's a win to show")
  @wound = win.wound
  @remark = :patter
  if win.was_hinted { @was_hinted = true }
}

pub fn Round.ask_for_hint(edit self) {
  claim @was_hinted == (old @was_hinted or old @phase == :winding)
  claim if old @phase == :winding { @remark is :hinted(_) }
  claim identical(self, Round { ..old self, remark: @remark, was_hinted: @was_hinted })

  if @phase != :winding { return }
  @remark = :hinted(solver.hint(@level, @wound))
  @was_hinted = true
}

// Counts a hint that was given for this level in another tab.
pub fn Round.count_hint(edit self) {
  claim if old @phase == :winding { identical(self, Round { ..old self, was_hinted: true }) }

  if @phase == :winding { @was_hinted = true }
}

// Chalks a joint, or rubs out its mark.
pub fn Round.toggle_mark(edit self, joint: Int) {
  claim identical(self, Round { ..old self, chalk: @chalk })
  claim every other: Int {
    (@chalk.joints.has(other) != old @chalk.joints.has(other))
      == (other == joint and @phase == :winding and 0 < joint < @wound.board.links.size)
  }

  if @phase != :winding or not (0 < joint < @wound.board.links.size) { return }
  if not @chalk.joints.swap_remove(joint) { @chalk.joints.add(joint) }
}

pub fn Round.wipe_chalk(edit self) {
  claim identical(self, Round { ..old self, chalk: @chalk })
  claim if @phase == :winding { @chalk.joints.is_empty() }

  if @phase == :winding { @chalk = no_chalk }
}

pub fn Round.plan(self) -> Tally? { @chalk.plan(@level.orders, @wound.board.links) }

// A plan reads the same wherever the pegs are, so it never gives away whether it can be wound.
pub proof fn plan_ignores_the_pegs(round: Round, other: Round) {
  require identical(round.chalk, other.chalk) and round.level.orders == other.level.orders
  require round.wound.board.links == other.wound.board.links
  claim round.plan() == other.plan()
}

// What a bite does depends on the level and the winding alone, so chalk can't change it.
pub proof fn bite_ignores_the_chalk(round: Round, other: Round) {
  require identical(round.level, other.level) and identical(round.wound, other.wound)
  claim round.forecast() == other.forecast() and is_won(round) == is_won(other)
}

// The peg that the hint on show points at.
pub fn Round.hinted_peg(self) -> Spot? {
  match @remark {
    :hinted(:wind_to(peg)) | :hinted(:unwind_to(peg)) => peg
    else => none
  }
}

// After the count, this ties the pieces together again, and hangs them as they were.
pub fn Round.next_phase(edit self) {
  claim identical(@wound, old @wound)
  claim Int(@phase) == (Int(old @phase) + 1) % Phase.all.size
  claim if @phase == :counted and is_won(self) {
    @last_win == LastWin { wound: @wound, was_hinted: @was_hinted }
  } else {
    identical(@last_win, old @last_win)
  }

  // This waits for the count, so that a first win's new button doesn't give the verdict away.
  if @phase == :snapped and @level.is_solved_by(@wound) {
    @last_win = LastWin { wound: @wound, was_hinted: @was_hinted }
  }

  @remark = :patter
  @phase = match @phase {
    :winding => :lunging
    :lunging => :snapped
    :snapped => :counted
    :counted => :winding
  }
}

pub spec fn is_won(round: Round) -> Bool { is_exact(round.level.orders, bite(round.wound)) }

// Who'd get what if he bit now.
pub fn Round.forecast(self) -> Tally { Tally(@level, @wound) }

// There's no verdict until the pieces are counted.
pub fn Round.tally(self) -> Tally? {
  if @phase == :counted { @forecast() } else { none }
}

spec fn counted(round: Round) -> Round {
  var bitten = round
  bitten.next_phase()
  bitten.next_phase()
  bitten.next_phase()
  bitten
}

// The bite serves just the customers that the ledge showed, with the same pieces.
pub proof fn bite_serves_the_forecast(round: Round) {
  claim if round.phase == :winding { counted(round).tally() == round.forecast() }
}
