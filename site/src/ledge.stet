// The ledge under the stage shows the whole string in a line, parted where a bite would break it.
import ./bite { Piece }
import ./buyer { Buyer }
import ./sausage { Sausage }
import ./tally { Tally }
import ./winding { Winding }

// On a phone, a longer string than this has to zigzag to fit.
const most_in_a_line = 19

pub view Ledge(wound: Winding, forecast: Tally) {
  <ol
    class="ledge"
    class.long={wound.board.links.size > most_in_a_line}
    aria-label="The pieces that a bite would leave"
  >
    for i, piece in forecast.pieces key piece.start {
      <Portion piece={piece} laid_count={wound.laid_count()}>
        <Buyer tally={forecast} piece={i}/>
      </Portion>
    }
  </ol>
}

view Portion(piece: Piece, laid_count: Int, children: view()) {
  live size = piece.links.size
  live wound_size = min(@size, laid_count - piece.start)

  <li class="portion" style.flex-grow={@size} style.max-width="{@size * 64}px">
    <div class="links" role="img" aria-label={piece.links.map(flavor => flavor.words).join(", ")}>
      for i, flavor in piece.links key i {
        <svg viewBox="-44 -17 88 34" preserveAspectRatio="none"><Sausage flavor={flavor}/></svg>
      }
    </div>
    <div class="measures">
      if @wound_size > 0 {
        <span class="laid" style.flex-grow={@wound_size}>{@wound_size}</span>
      }
      if @wound_size < @size {
        <span class="coiled" style.flex-grow={@size - @wound_size}>
          if @wound_size > 0 { "+" }
          "{@size - @wound_size}"
          if @size - @wound_size > 3 { " in the coil" }
        </span>
      }
    </div>
    <div class="taker">children()</div>
  </li>
}
