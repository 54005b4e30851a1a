// What the player can do, and the keys that do it.
import widgets/shortcuts { Command }
import ./grid { Heading, Spot }

pub type Control =
  | choose(Spot)
  | drag_over(Spot)
  | pull(Heading)
  | unwind
  | start_over
  | show_win
  | hint
  | bite
  | tie_up
  | toggle_mark(joint: Int)
  | wipe_chalk

// The six letters round S point the same ways as the six headings.
table key_for(heading: Heading) -> Str {
  :left       => "a"
  :up_left    => "w"
  :up_right   => "e"
  :right      => "d"
  :down_right => "x"
  :down_left  => "z"
}

pub fn commands() -> List<Command<Control>> {
  Heading.all.map(heading => Command {
    id: Control.pull(heading),
    label: "Pull {heading.words}",
    keys: key_for(heading),
  })
    + [
      Command { id: Control.unwind, label: "Unwind a peg", keys: "u" },
      Command { id: Control.start_over, label: "Start over", keys: "r" },
      Command { id: Control.hint, label: "Hint", keys: "h" },
      Command { id: Control.bite, label: "Bite", keys: "b" },
    ]
}
