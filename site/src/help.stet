// How to play.
import widgets/shortcuts
import ./board { Flavor }
import ./controls
import ./poster { Poster }
import ./sausage { Sausage }

pub view Help(on.close) {
  <Poster title="How to play" on.close={on.close()}>
    <div class="pages">
      <section>
        <p>
          "The crocodile always takes one snap at the sausages, so the butcher has put him to work."
        </p>
        <ol>
          <li>
            <b>"Wind. "</b>
            "Click a ringed peg, or drag to it. Its number is how many sausages that takes. Each peg can be used once, and a click on an earlier one goes back to it."
          </li>
          <li>
            <b>"Measure. "</b>
            "The string will break wherever it crosses the red line. The ledge shows the pieces so far, and who'd take each if he bit now. Earlier pieces come first, and a flag means that nobody would. Whatever is left in the coil stays on the last one."
          </li>
          <li>
            <b>"Bite. "</b>
            "Every customer needs a piece of their own, of the right length and contents. If you miss, tie them up and try again."
          </li>
        </ol>
        <p>
          "Every level can be done. Solve one without a hint, and you get a star. A hint loses you that star until you've won the level, even if you start over, reload or use another tab. To win it after that, come back to the level and solve it with no hint. A star that you have is yours to keep."
        </p>
        <ul class="flavors">
          for flavor in Flavor.all {
            <li>
              <svg viewBox="-46 -18 92 36" aria-hidden="true"><Sausage flavor={flavor}/></svg>
              {flavor.words}
            </li>
          }
        </ul>
      </section>
      <section>
        <h3>"Keys"</h3>
        <shortcuts.Sheet commands={controls.commands()}/>
      </section>
    </div>
  </Poster>
}
