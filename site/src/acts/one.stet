// The first act is all pork, so only the lengths matter. sketch.stet says how to read the boards.
import ../level { Level, sketched }
import ../orders { Order }

pub const levels: List<Level> = [
  sketched(
    "First Bite",
    "Click a ringed peg, or drag the string to it. Then let him bite!",
    [
      Order { customer: :punch, length: 2 },
      Order { customer: :judy, length: 4 },
      Order { customer: :dog, length: 2 },
    ],
    "pppppppp",
    """
       . . . . . . .
      . . . . 1 . . .
       . . . . . . .
      ---------------
       . . . . . . .
      . . @ . . . 2 .
       . . . . . . .
      """,
  ),
  sketched(
    "The Sidestep",
    "Straight up and down makes even pieces. For an odd one, go along a row.",
    [
      Order { customer: :judy, length: 2 },
      Order { customer: :constable, length: 3 },
      Order { customer: :clown, length: 2 },
    ],
    "ppppppp",
    """
       . . . . . . .
      . . . . . . . .
       . . 1 2 . o .
      ---------------
       . . . . . . .
      . @ . o . 3 . .
       . . . . . . .
      """,
  ),
  sketched(
    "The Long Way Round",
    "It doesn't matter which piece comes first, so long as everyone gets theirs.",
    [
      Order { customer: :dog, length: 2 },
      Order { customer: :punch, length: 5 },
      Order { customer: :ghost, length: 3 },
    ],
    "pppppppppp",
    """
       o . . . . . 3
      . . . @ . . . .
       . . . . . . .
      ---------------
       . 1 . . 2 . .
      . . . . . . . .
       . . . o . o .
      """,
  ),
  sketched(
    "One of Each",
    "One, two, three, four. A short piece needs a peg close to the line.",
    [
      Order { customer: :dog, length: 1 },
      Order { customer: :judy, length: 2 },
      Order { customer: :clown, length: 3 },
      Order { customer: :constable, length: 4 },
    ],
    "pppppppppp",
    """
       . . . . . . .
      . . o 1 . . . 4
       . o . . . . .
      ---------------
       . @ o . 2 3 .
      . . . . . . . .
       . . . o . . .
      """,
  ),
  sketched(
    "Fair Shares",
    "Threes all round. Whatever you leave in the coil stays on the last piece.",
    [
      Order { customer: :punch, length: 3 },
      Order { customer: :judy, length: 3 },
      Order { customer: :clown, length: 3 },
      Order { customer: :ghost, length: 3 },
    ],
    "pppppppppppp",
    """
       . . . . . . .
      . . o . . . . 6
       . o . 3 2 . .
      ---------------
       . @ . 1 4 5 .
      . . o o . . . .
       . . . . . . .
      """,
  ),
  sketched(
    "Mr Punch's Supper",
    "Seven for Mr Punch. The string may cross itself, if that helps.",
    [
      Order { customer: :punch, length: 7 },
      Order { customer: :dog, length: 2 },
      Order { customer: :judy, length: 2 },
      Order { customer: :constable, length: 4 },
    ],
    "ppppppppppppppp",
    """
       o . . 3 2 . .
      . . . o . . . .
       . o . . . . 5
      ---------------
       . . . . . 4 .
      . @ . o . . o .
       . 1 . . . o .
      """,
  ),
]
