// Falls over the stage after a win.
import random
import ./layout

data Scrap { x: F64, delay: F64, seconds: F64 }

const scraps: List<Scrap> = scatter(60)

fn scatter(count: Int) -> List<Scrap> {
  var rng = random.new(1)
  List.filled_by(count, _ => Scrap {
    x: rng.float() * layout.width,
    delay: 0.6 + rng.float(),
    seconds: 1.6 + rng.float(),
  })
}

pub view Confetti() {
  <g class="confetti">
    for i, scrap in scraps key i {
      <rect
        x={scrap.x}
        y="-30"
        width="11"
        height="18"
        style.animation-delay="{scrap.delay}s"
        style.animation-duration="{scrap.seconds}s"
      />
    }
  </g>
}
