// The first act is all pork, so only the lengths matter. sketch.stet says how to read the boards.
import ../level { Script }
import ../orders { Order }

pub const scripts: List<Script> = [
  Script {
    title: "First Bite",
    patter: "Click a ringed peg, or drag the string to it. He bites along the red line, and the pieces have to match the orders.",
    orders: [
      Order { customer: :punch, length: 2 },
      Order { customer: :judy, length: 4 },
      Order { customer: :dog, length: 2 },
    ],
    links: "pppppppp",
    board: """
       . . . . . . .
      . . . . 1 . . .
       . . . . . . .
      ---------------
       . . . . . . .
      . . @ . . . 2 .
       . . . . . . .
      """,
  },
  Script {
    title: "The Sidestep",
    patter: "Straight up and down makes even pieces. For an odd one, go along a row.",
    orders: [
      Order { customer: :judy, length: 2 },
      Order { customer: :constable, length: 3 },
      Order { customer: :clown, length: 2 },
    ],
    links: "ppppppp",
    board: """
       . . . . . . .
      . . . . . . . .
       . . 1 2 . o .
      ---------------
       . . . . . . .
      . @ . o . 3 . .
       . . . . . . .
      """,
  },
  Script {
    title: "The Long Way Round",
    patter: "It doesn't matter which piece comes first, so long as everyone gets theirs.",
    orders: [
      Order { customer: :dog, length: 2 },
      Order { customer: :punch, length: 5 },
      Order { customer: :ghost, length: 3 },
    ],
    links: "pppppppppp",
    board: """
       o . . . . . 3
      . . . @ . . . .
       . . . . . . .
      ---------------
       . 1 . . 2 . .
      . . . . . . . .
       . . . o . o .
      """,
  },
  Script {
    title: "One of Each",
    patter: "One, two, three, four. A short piece needs a peg close to the line.",
    orders: [
      Order { customer: :dog, length: 1 },
      Order { customer: :judy, length: 2 },
      Order { customer: :clown, length: 3 },
      Order { customer: :constable, length: 4 },
    ],
    links: "pppppppppp",
    board: """
       . . . . . . .
      . . o 1 . . . 4
       . o . . . . .
      ---------------
       . @ o . 2 3 .
      . . . . . . . .
       . . . o . . .
      """,
  },
  Script {
    title: "Fair Shares",
    patter: "Threes all round. Whatever you leave in the coil stays on the last piece.",
    orders: [
      Order { customer: :punch, length: 3 },
      Order { customer: :judy, length: 3 },
      Order { customer: :clown, length: 3 },
      Order { customer: :ghost, length: 3 },
    ],
    links: "pppppppppppp",
    board: """
       . . . . . . .
      . . o . . . . 6
       . o . 3 2 . .
      ---------------
       . @ . 1 4 5 .
      . . o o . . . .
       . . . . . . .
      """,
  },
  Script {
    title: "Mr Punch's Supper",
    patter: "Seven for Mr Punch. The string may cross itself, if that helps.",
    orders: [
      Order { customer: :punch, length: 7 },
      Order { customer: :dog, length: 2 },
      Order { customer: :judy, length: 2 },
      Order { customer: :constable, length: 4 },
    ],
    links: "ppppppppppppppp",
    board: """
       o . . 3 2 . .
      . . . o . . . .
       . o . . . . 5
      ---------------
       . . . . . 4 .
      . @ . o . . o .
       . 1 . . . o .
      """,
  },
]
