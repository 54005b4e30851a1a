// The sentences that depend on the state of the game.
import ./grid { Spot }
import ./orders { Wish }
import ./round { Round }
import ./winding { Snag }

// Rows are counted outward from the bite line, and holes from the left.
pub fn peg_name(peg: Spot) -> Text {
  side = if peg.row < 0 { "above" } else { "below" }
  "Peg {peg.row.abs()} {side} the line, hole {peg.column / 2 + 1}"
}

// This follows an order's length, as in "4 with no spicy".
pub fn wish(wanted: Wish) -> Text {
  match wanted {
    :anything => "of any kind"
    :only(flavor) => "with only {flavor.words}"
    :without(flavor) => "with no {flavor.words}"
    :exactly(count, flavor) => "with exactly {count} {flavor.words}"
  }
}

pub fn remark(round: Round) -> Text {
  match round.remark {
    :patter => round.level.patter
    :snagged(snag) => excuse(snag, round.wound.coiled_count())
  }
}

fn excuse(snag: Snag, coiled_count: Int) -> Text {
  match snag {
    :already_wound => "The string is already round that peg."
    :not_in_line => "The string only runs straight along the holes. Try a ringed peg."
    :peg_in_the_way => "There's another peg in the way."
    :too_short(needed) =>
      "That takes {needed.with_noun("sausage", "sausages")}, and the coil has {coiled_count}."
  }
}
