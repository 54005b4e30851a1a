// How to play.
import widgets/shortcuts
import ./board { Flavor }
import ./controls
import ./poster { Poster }
import ./sausage { Sausage }

pub view Help(on.close) {
  <Poster title="How to play" on.close={on.close()}>
    <div class="pages">
      <section>
        <p>
          "The crocodile always takes one snap at the sausages, so the butcher has put him to work."
        </p>
        <ol>
          <li>
            <b>"Wind. "</b>
            "Click a ringed peg, or drag to it. Its number is how many sausages that takes. Each peg can be used once, and a click on an earlier one goes back to it."
          </li>
          <li>
            <b>"Measure. "</b>
            "The string will break wherever it crosses the red line. The ledge shows the pieces so far, and who'd take each if he bit now. Earlier pieces come first, and a flag means that nobody would. Whatever is left in the coil stays on the last one."
          </li>
          <li>
            <b>"Bite. "</b>
            "Every customer needs a piece of their own, of the right length and contents. If you miss, tie them up and try again."
          </li>
        </ol>
        <p>
          "Every level can be done. Solve one without a hint, and you get a star. A hint loses you that star until you've won the level, even if you start over, reload or use another tab. To win it after that, come back to the level and solve it with no hint. A star that you have is yours to keep."
        </p>
        <p>
          <b>"How I won. "</b>
          "On a level that you've won, this button puts the winding of your latest win back on the pegs, in place of the one that's there. You can unwind it, wind on or bite. If that win had a hint, showing it counts as that hint again, so leave the button alone if you've come back for the star."
        </p>
        <p>
          <b>"Chalk. "</b>
          "To plan ahead, press the joints on the slate where you want the string to break, and see who'd take each planned piece. Press a mark again to rub it out, or Wipe chalk to clear them all. On a small screen, the Chalk button opens the slate. By keyboard, Tab or the arrows go from joint to joint, and Space chalks one."
        </p>
        <p>
          "A mark is a triangle while it's ahead. Once you've wound that far, it's a tick if the string would break there, and a cross if it wouldn't. Chalk is no hint and costs no star, but a plan that fills every order may still be one that can't be wound. Each level keeps its chalk until you win it."
        </p>
        <ul class="flavors">
          for flavor in Flavor.all {
            <li>
              <svg viewBox="-46 -18 92 36" aria-hidden="true"><Sausage flavor={flavor}/></svg>
              {flavor.words}
            </li>
          }
        </ul>
      </section>
      <section>
        <h3>"Keys"</h3>
        <shortcuts.Sheet commands={controls.commands()}/>
      </section>
    </div>
  </Poster>
}
