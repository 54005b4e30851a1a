// Draws chalk marks. Each kind has its own shape, so that color isn't the only way to tell them.
import ./chalk { Chalk, Mark }
import ./layout
import ./winding { Winding }
import ./words

// This is drawn round the origin, and fits within 18 units of it.
pub view Badge(mark: Mark) {
  <g class="mark {mark.name}">
    match mark {
      :ahead => <path class="shape" d="M -13 -11 H 13 L 0 14 Z"/>
      :met => {
        <circle class="shape" r="16"/>
        <path class="sign" d="M -8 0 L -2 7 L 8 -7"/>
      }
      :missed => {
        <rect class="shape" x="-14" y="-14" width="28" height="28" rx="3"/>
        <path class="sign" d="M -7 -7 L 7 7 M 7 -7 L -7 7"/>
      }
    }
  </g>
}

// The marks that the string on the stage has reached.
pub view StringMarks(chalk: Chalk, wound: Winding) {
  <g class="string-marks">
    for joint, spot in wound.joints key joint {
      mark = chalk.mark_at(joint, wound) else continue
      center = layout.point_of(spot)
      <g
        class="string-mark"
        transform="translate({center.x} {center.y})"
        role="img"
        aria-label={words.joint_name(joint, mark)}
      >
        <Badge mark={mark}/>
      </g>
    }
  </g>
}
