// A string of sausages, as far as it has been wound round a board's pegs.
import ./board { Board }
import ./grid {
  Heading, Spot, are_in_line, are_one_sausage_apart, is_between, is_midway, leads_to,
  sausages_apart,
}

// Why the string can't be pulled to a peg.
pub type Snag = no_peg_there | already_wound | not_in_line | peg_in_the_way | too_short(needed: Int)

// Sausage i lies between joints i and i + 1. Those that have no joints yet hang in a coil on the
// last peg, which is called the tip.
pub type Winding { pub readonly board: Board, pub readonly joints: List<Spot> }
  // The string runs from the hook to a peg, and uses no more sausages than there are.
  claim 1 <= @joints.size <= @board.links.size + 1
  claim @joints[0] == @board.hook and @board.pegs.has(@joints[@joints.size - 1])
  // Every joint lies over a hole, so the string never leaves the board.
  claim every joint in @joints { joint.is_hole() }
  // No sausage is stretched or squashed.
  claim every i in 1..@joints.size { are_one_sausage_apart(@joints[i - 1], @joints[i]) }
  // The string bends only at pegs.
  claim every i in 1..@joints.size - 1 {
    @board.pegs.has(@joints[i]) or is_midway(@joints[i - 1], @joints[i], @joints[i + 1])
  }
  // No peg is used twice.
  claim every later in 0..@joints.size {
    every earlier in 0..later {
      @joints[earlier] != @joints[later] or not @board.pegs.has(@joints[later])
    }
  }
  // No sausage lies along the bite line.
  claim every i in 1..@joints.size { @joints[i - 1].row != 0 or @joints[i].row != 0 }

pub fn Winding.new(take board: Board) -> Winding { Winding { joints: [board.hook], board } }

pub fn Winding.tip(self) -> Spot { @joints[@joints.size - 1] }
pub fn Winding.laid_count(self) -> Int { @joints.size - 1 }
pub fn Winding.coiled_count(self) -> Int { @board.links.size - @laid_count() }

// The pegs that the string goes round, from the hook to the tip.
pub fn Winding.wound_pegs(self) -> List<Spot> { @joints.filter(joint => @board.pegs.has(joint)) }

// The string may go to any free peg that's in line with the tip, if no other peg is in the way and
// the coil is long enough.
pub spec fn is_lawful_pull(wound: Winding, peg: Spot) -> Bool {
  wound.board.pegs.has(peg)
    and not wound.joints.has(peg)
    and are_in_line(wound.tip(), peg)
    and not is_blocked(wound, peg)
    and sausages_apart(wound.tip(), peg) <= wound.board.links.size - (wound.joints.size - 1)
}

spec fn is_blocked(wound: Winding, peg: Spot) -> Bool {
  any other in wound.board.pegs { is_between(wound.tip(), other, peg) }
}

pub spec fn is_true_snag(snag: Snag, wound: Winding, peg: Spot) -> Bool {
  match snag {
    :no_peg_there => not wound.board.pegs.has(peg)
    :already_wound => wound.board.pegs.has(peg) and wound.joints.has(peg)
    :not_in_line => peg != wound.tip() and not are_in_line(wound.tip(), peg)
    :peg_in_the_way => is_blocked(wound, peg)
    // The string is only called too short if a longer one would do.
    :too_short(needed) => wound.board.pegs.has(peg)
      and not wound.joints.has(peg)
      and are_in_line(wound.tip(), peg)
      and not is_blocked(wound, peg)
      and needed == sausages_apart(wound.tip(), peg)
      and needed > wound.coiled_count()
  }
}

// Whether `longer` is this winding with one more straight strand, which ends at the peg.
pub spec fn goes_on_to(wound: Winding, peg: Spot, longer: Winding) -> Bool {
  longer.board == wound.board
    and longer.tip() == peg
    and longer.joints.size == wound.joints.size + sausages_apart(wound.tip(), peg)
    and longer.joints[..wound.joints.size] == wound.joints
}

// Pulls the string straight from the tip to a peg.
pub fn Winding.wind_to(edit self, peg: Spot) {
  claim never panics
  claim terminates
  claim succeeds == is_lawful_pull(old self, peg)
  claim if fails snag { is_true_snag(snag, old self, peg) }
  claim if succeeds { goes_on_to(old self, peg, self) }
  claim if succeeds { @wound_pegs() == old @wound_pegs() + [peg] }
  claim if fails { identical(self, old self) }
  claim identical(@board, old @board)

  if not @board.pegs.has(peg) { fail Snag.no_peg_there }
  if @joints.has(peg) { fail Snag.already_wound }
  heading = @tip().heading_to(peg) else fail Snag.not_in_line
  strand = @board.strand(@tip(), heading) else fail Snag.not_in_line
  needed = strand.size - 1
  if strand[needed] != peg { fail Snag.peg_in_the_way }
  if needed > @coiled_count() { fail Snag.too_short(needed) }
  @joints.extend(strand[1..])
}

// The winding that pulling the string to a peg would give, if it can go there.
pub fn Winding.wound_to(self, peg: Spot) -> Winding? {
  claim (result is not none) == is_lawful_pull(self, peg)
  claim if result is some(made) { goes_on_to(self, peg, made) }

  var longer = copy self
  longer.wind_to(peg) catch _ { return none }
  longer
}

// The winding that goes round just these pegs, from the hook on. It's none if any pull is refused.
pub fn Winding.through(board: Board, pegs: [Spot]) -> Winding? {
  claim never panics
  claim if result is some(made) { made.board == board and made.wound_pegs() == pegs }

  if pegs.first() != board.hook { return none }
  var wound = Winding(board)
  for peg in pegs[1..] {
    wound.wind_to(peg) catch _ { return none }
  }

  wound
}

// The next peg from the tip along a heading, whether or not the string can go there.
pub fn Winding.peg_toward(self, heading: Heading) -> Spot? {
  claim (result is not none) == any peg in @board.pegs { leads_to(@tip(), heading, peg) }
  claim every peg in @board.pegs {
    (result == peg) == (leads_to(@tip(), heading, peg) and not is_blocked(self, peg))
  }

  (try @board.strand(@tip(), heading)).last()
}

// Every winding that goes one peg further.
pub fn Winding.extensions(self) -> List<Winding> {
  claim every longer in result {
    is_lawful_pull(self, longer.tip()) and goes_on_to(self, longer.tip(), longer)
  }

  claim every peg in @board.pegs {
    if is_lawful_pull(self, peg) {
      any longer in result { longer.tip() == peg }
    }
  }

  Heading.all.filter_map(heading => @wound_to(try @peg_toward(heading)))
}

// Takes the string back to a peg that it goes round. Any other spot changes nothing.
pub fn Winding.unwind_to(edit self, peg: Spot) {
  claim identical(@board, old @board)
  claim @joints.size <= old @joints.size and @joints == (old @joints)[..@joints.size]
  claim if @board.pegs.has(peg) and (old @joints).has(peg) {
    @tip() == peg
  } else {
    identical(self, old self)
  }

  if not @board.pegs.has(peg) { return }
  position = @joints.find(peg) else return
  @joints.truncate(position + 1)
}

// The peg before the tip, which is none while the whole string is on the hook.
pub fn Winding.previous_peg(self) -> Spot? {
  claim (result is none) == (@joints.size == 1)
  claim if result is some(peg) {
    @board.pegs.has(peg) and any i in 0..@joints.size - 1 {
      @joints[i] == peg
        and every later in i + 1..@joints.size - 1 { not @board.pegs.has(@joints[later]) }
    }
  }

  @joints[..@joints.size - 1].last_where(joint => @board.pegs.has(joint))
}
