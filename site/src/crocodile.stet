// The crocodile waits at the end of the bite line. His jaws are as long as the board, but most of
// each is hidden until it slides out.
import ./layout
import ./round { Phase }

// Poking him is only a short cut for the Bite button, so the keyboard skips him.
pub view Crocodile(phase: Phase, on.press: PointerEvent, on.poke) {
  <g
    class="crocodile {phase.name}"
    transform="translate(862 {layout.bite_line})"
    role="presentation"
    // Otherwise the stage would capture the pointer, and get his click.
    on.pointerdown={
      event.stop_propagation()
      on.press(event)
    }
    on.click={on.poke()}
  >
    <clipPath id="past-the-hinge"><rect x="-900" y="-100" width="910" height="200"/></clipPath>
    <Body/>
    <path class="throat" d="M 14 0 L -78 -34 Q -52 0 -78 26 Z"/>
    <Jaw is_upper={false}>
      <path class="teeth" d="M -124 4 {"l 11 -19 l 11 19 h 6 ".repeat(30)}"/>
      <path class="belly" d="M 730 2 H -122 Q -136 2 -132 14 Q -126 30 -96 30 H 730"/>
    </Jaw>
    <Jaw is_upper={true}>
      <path class="teeth" d="M -138 -4 {"l 11 20 l 11 -20 h 6 ".repeat(30)}"/>
      <path
        class="hide"
        d="M 730 -2 H -136 Q -150 -2 -148 -20 Q -146 -48 -124 -48 Q -108 -48 -102 -34 {"h 34 q 9 -11 18 0 ".repeat(16)}"
      />
      <ellipse class="pupil" cx="-126" cy="-33" rx="6" ry="4.5"/>
    </Jaw>
    <Head/>
  </g>
}

view Jaw(is_upper: Bool, children: view()) {
  <g class="jaw" class.upper={is_upper}>
    <g clip-path="url(#past-the-hinge)"><g class="snout">children()</g></g>
  </g>
}

// He's a glove puppet, so he comes up from below the stage, and he has dressed for dinner.
view Body() {
  <path class="spines" d="M 48 -30 {"l 24 20 l -20 18 ".repeat(9)}"/>
  <path class="hide" d="M -18 10 Q -62 150 -66 310 H 84 Q 72 120 56 0 Z"/>
  <path class="belly" d="M -20 60 Q -52 170 -54 310 H 16 Q 22 170 14 60 Z"/>
  <path class="line" d="M -40 170 H 17 M -47 205 H 18 M -50 240 H 18 M -52 275 H 17"/>
  <path class="napkin" d="M -26 36 Q 18 58 61 32 L 60 50 L -8 140 Q -32 90 -26 36 Z"/>
  <path class="check" d="M -24 66 Q 10 78 44 68 M -20 98 L 20 100 M -4 50 L -2 126 M 22 52 V 96"/>
  <g class="arm">
    <path class="fork" d="M -84 214 V 130 M -95 106 V 124 Q -84 138 -73 124 V 106 M -84 106 V 130"/>
    <path
      class="hide"
      d="M 34 166 Q 0 222 -76 200 Q -100 196 -98 180 Q -94 164 -72 170 Q -22 182 4 150"
    />
  </g>
}

view Head() {
  <path class="hide" d="M -8 -36 Q 0 -62 30 -56 Q 64 -46 62 0 Q 60 40 18 42 Q 0 42 -8 32"/>
  <path class="line" d="M -8 0 Q 16 2 26 -12 M 20 -17 l 12 8"/>
  <Eye x={-4.0}/>
  <Eye x={26.0}/>
}

view Eye(x: F64) {
  <g transform="translate({x} -62)">
    <circle class="hide" r="21"/>
    <g class="eye">
      <circle class="white" cx="-2" cy="1" r="14"/>
      <ellipse class="pupil" cx="-7" cy="3" rx="4.5" ry="8"/>
    </g>
  </g>
}
