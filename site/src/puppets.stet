// The customers' heads. Each is drawn round the origin, and fits within 50 units of it.
import ./orders { Customer }

pub type Mood = waiting | pleased | let_down

pub view Puppet(customer: Customer, mood: Mood) {
  <g class="puppet {customer.name} {mood.name}">
    match customer {
      :punch => <Punch mood={mood}/>
      :judy => <Judy mood={mood}/>
      :constable => <Constable mood={mood}/>
      :clown => <Clown mood={mood}/>
      :dog => <Dog mood={mood}/>
      :ghost => <Ghost mood={mood}/>
      :devil => <Devil mood={mood}/>
    }
  </g>
}

table mouth(mood: Mood) -> Str {
  :waiting  => "M -7 23 Q 0 26 7 23"
  :pleased  => "M -11 20 Q 0 35 11 20 Z"
  :let_down => "M -8 27 Q 0 19 8 27"
}

view Features(mood: Mood) {
  if mood == :pleased {
    <path class="line" d="M -15 5 q 5 -7 10 0 M 5 5 q 5 -7 10 0"/>
  } else {
    <path class="eyes" d="M -10 3 v 2 M 10 3 v 2"/>
  }
  <path class="mouth" d={mouth(mood)}/>
}

view Face(mood: Mood) {
  <circle class="face" cy="9" r="26"/>
  <path class="cheeks" d="M -17 15 h 0.1 M 17 15 h 0.1"/>
  <Features mood={mood}/>
}

view Ruff() {
  <path
    class="ruff"
    d="M -18 26 L -33 35 L -21 38 L -21 47 L -8 42 L 0 49 L 8 42 L 21 47 L 21 38 L 33 35 L 18 26 Z"
  />
}

view Punch(mood: Mood) {
  <Ruff/>
  <Face mood={mood}/>
  <path class="red" d="M 24 -6 Q 24 -52 -30 -40 Q -12 -30 -24 -6 Z"/>
  <path class="gold" d="M -26 -2 Q 0 -11 26 -2 L 25 -10 Q 0 -19 -25 -10 Z"/>
  <circle class="gold" cx="-32" cy="-38" r="6"/>
  <path class="nose" d="M 2 5 Q -20 4 -19 23 Q -12 16 3 17 Z"/>
}

view Judy(mood: Mood) {
  <Ruff/>
  <path class="gold" d="M -22 -6 Q -40 6 -30 20 Q -24 26 -18 20 H 18 Q 24 26 30 20 Q 40 6 22 -6 Z"/>
  <Face mood={mood}/>
  <path class="white" d="M -28 -12 Q -34 -42 0 -42 Q 34 -42 28 -12 Z"/>
  <path
    class="white"
    d="M -33 -2 q 6 7 13 -3 q 7 6 13 -3 q 7 7 14 0 q 6 9 13 3 q 7 10 13 3 L 27 -15 H -27 Z"
  />
  <path class="blue" d="M -28 -12 Q 0 -20 28 -12 L 28 -19 Q 0 -27 -28 -19 Z"/>
  <circle class="nose" cy="13" r="4.5"/>
}

view Constable(mood: Mood) {
  <path class="navy" d="M -30 47 Q -28 28 0 28 Q 28 28 30 47 Z"/>
  <Face mood={mood}/>
  <path
    class="navy"
    d="M -32 -3 L -24 -12 Q -24 -46 0 -46 Q 24 -46 24 -12 L 32 -3 Q 0 -8 -32 -3 Z"
  />
  <path class="gold" d="M 0 -35 L 4 -28 L 11 -24 L 4 -20 L 0 -13 L -4 -20 L -11 -24 L -4 -28 Z"/>
  <path class="brown" d="M 0 13 Q -10 9 -19 20 Q -7 22 0 17 Q 7 22 19 20 Q 10 9 0 13 Z"/>
}

view Clown(mood: Mood) {
  <Ruff/>
  <path
    class="orange"
    d="M -18 -10 Q -34 -22 -37 -8 Q -48 0 -37 8 Q -38 20 -22 16 H 22 Q 38 20 37 8 Q 48 0 37 -8 Q 34 -22 18 -10 Z"
  />
  <Face mood={mood}/>
  <path class="blue" d="M -16 -12 L 2 -42 L 16 -12 Q 0 -7 -16 -12 Z"/>
  <circle class="gold" cx="2" cy="-42" r="5"/>
  <circle class="red" cy="12" r="6"/>
}

view Dog(mood: Mood) {
  <Ruff/>
  <ellipse class="face" cy="4" rx="26" ry="30"/>
  <ellipse class="patch" cx="11" cy="1" rx="10" ry="12"/>
  <path
    class="brown"
    d="M -14 -23 Q -42 -28 -39 10 Q -24 12 -14 -23 Z M 14 -23 Q 42 -28 39 10 Q 24 12 14 -23 Z"
  />
  <Features mood={mood}/>
  <path class="black" d="M -6 12 H 6 L 0 19 Z"/>
}

view Ghost(mood: Mood) {
  <path
    class="face"
    d="M -33 44 Q -32 -36 0 -36 Q 32 -36 33 44 l -11 -7 l -11 9 l -11 -8 l -11 8 l -11 -9 Z"
  />
  <g transform="translate(0 -12) scale(1.15)"><Features mood={mood}/></g>
}

view Devil(mood: Mood) {
  <path class="black" d="M -38 18 L -24 47 H 24 L 38 18 L 0 30 Z"/>
  <path
    class="gold"
    d="M -21 -6 Q -36 -20 -27 -40 Q -22 -22 -8 -15 Z M 21 -6 Q 36 -20 27 -40 Q 22 -22 8 -15 Z"
  />
  <Face mood={mood}/>
  <path class="line" d="M -17 -6 L -5 -2 M 17 -6 L 5 -2"/>
}
