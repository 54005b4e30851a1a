// The sentences that depend on the state of the game.
import ./chalk { Mark }
import ./grid { Spot }
import ./orders { Wish }
import ./round { Round }
import ./tally { Tally }
import ./winding { Snag }

// Rows are counted outward from the bite line, and holes from the left.
pub fn peg_name(peg: Spot) -> Text {
  side = if peg.row < 0 { "above" } else { "below" }
  "Peg {peg.row.abs()} {side} the line, hole {peg.column / 2 + 1}"
}

// This follows an order's length, as in "4 with no spicy".
pub fn wish(wanted: Wish) -> Text {
  match wanted {
    :anything => "of any kind"
    :only(flavor) => "with only {flavor.words}"
    :without(flavor) => "with no {flavor.words}"
    :exactly(count, flavor) => "with exactly {count} {flavor.words}"
  }
}

pub fn joint_name(joint: Int, mark: Mark?) -> Text {
  if mark is some(it) { "Joint {joint}, {it.name}" } else { "Joint {joint}" }
}

pub fn plan_summary(plan: Tally?) -> Text {
  planned = plan else return "Chalk the joints where you want the string to break."
  "The plan fills {planned.served_count()} of {planned.orders.size} orders."
}

pub fn next_mark(distance: Int) -> Text {
  "The next mark is {distance.with_noun("sausage", "sausages")} away."
}

pub fn remark(round: Round) -> Text {
  if round.tally() is some(tally) { return verdict(tally, round.was_hinted) }
  if round.phase != :winding { return "Look out! He's behind you!" }
  match round.remark {
    :patter => round.level.patter
    :no_peg_that_way => "There's no peg that way."
    :hinted(:wind_to(_)) => "Psst! Wind on to the peg under the arrow."
    :hinted(:unwind_to(_)) => "Psst! That way won't work. Go back to the peg under the arrow."
    :hinted(:bite_now) => "Psst! You've got it. Let him bite!"
    :snagged(snag) => excuse(snag, round.wound.coiled_count())
  }
}

fn verdict(tally: Tally, was_hinted: Bool) -> Text {
  if tally.is_sold_out() {
    return if was_hinted {
      "That's the way to do it! Every order is filled."
    } else {
      "That's the way to do it! Every order is filled, and a star for needing no hint."
    }
  }

  if tally.pieces.size == 1 {
    return "He bit thin air! The string has to cross the red line."
  }

  "Oh dear! {tally.pieces.size} pieces, and {tally.served_count()} of {tally.orders.size} orders filled."
}

fn excuse(snag: Snag, coiled_count: Int) -> Text {
  match snag {
    :no_peg_there => "There's no peg there."
    :already_wound => "The string is already round that peg."
    :not_in_line => "The string only runs straight along the holes. Try a ringed peg."
    :peg_in_the_way => "There's another peg in the way."
    :too_short(needed) =>
      "That takes {needed.with_noun("sausage", "sausages")}, and the coil has {coiled_count}."
  }
}
