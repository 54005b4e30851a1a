// The third act has long strings, and many pegs that lead nowhere. sketch.stet says how to read the
// boards.
import ../level { Script }
import ../orders { Order }

pub const scripts: List<Script> = [
  Script {
    title: "Proof of the Pudding",
    patter: "Four fours, and no two alike.",
    orders: [
      Order { customer: :judy, length: 4, wish: :without(:pudding) },
      Order { customer: :clown, length: 4, wish: :exactly(1, :pudding) },
      Order { customer: :constable, length: 4, wish: :exactly(2, :pudding) },
      Order { customer: :ghost, length: 4, wish: :exactly(3, :pudding) },
      Order { customer: :dog, length: 2 },
    ],
    links: "pbbbppppppbbppppbp",
    board: """
       . . 1 o 7 . .
      o . . @ o . . .
       . 2 . . 4 . .
      ---------------
       o o . . . . 6
      . . o 3 . . 5 o
       . . o . . . o
      """,
  },
  Script {
    title: "Up the Ladder",
    patter: "Two, three, four, five, six. But not in that order.",
    orders: [
      Order { customer: :dog, length: 2 },
      Order { customer: :ghost, length: 3, wish: :without(:pork) },
      Order { customer: :devil, length: 4, wish: :only(:spicy) },
      Order { customer: :judy, length: 5, wish: :exactly(2, :herb) },
      Order { customer: :punch, length: 6 },
    ],
    links: "sssshhhpssppphpsshph",
    board: """
       . @ . 5 . . o
      o 2 1 . . . . 8
       . . . . . o .
      ---------------
       . 4 3 . . . .
      . . . o o 7 6 .
       o . . o . . o
      """,
  },
  Script {
    title: "The Sampler",
    patter: "A little of everything. Mind your fingers.",
    orders: [
      Order { customer: :dog, length: 2, wish: :only(:pork) },
      Order { customer: :devil, length: 2, wish: :only(:spicy) },
      Order { customer: :judy, length: 2, wish: :only(:herb) },
      Order { customer: :clown, length: 4, wish: :without(:pudding) },
      Order { customer: :ghost, length: 5, wish: :exactly(2, :pudding) },
      Order { customer: :punch, length: 5 },
    ],
    links: "ppbpppbpsbbbssssshhh",
    board: """
       o . . o . . .
      . o 2 3 9 . o .
       . . . . . 6 .
      ---------------
       1 4 . . 5 . 7
      . @ . . . . 8 o
       . o o . . . o
      """,
  },
  Script {
    title: "The Long Arm of the Law",
    patter: "Eight for the Constable, and he's on duty, so nothing hot.",
    orders: [
      Order { customer: :constable, length: 8, wish: :without(:spicy) },
      Order { customer: :devil, length: 3, wish: :only(:spicy) },
      Order { customer: :dog, length: 3 },
      Order { customer: :ghost, length: 4, wish: :exactly(2, :pudding) },
      Order { customer: :judy, length: 5, wish: :exactly(1, :herb) },
    ],
    links: "sssbppbhsppsppbppbbpbbb",
    board: """
       o . . o o . .
      . 1 @ . A . o .
       . . 4 . . 5 o
      ---------------
       o . . 3 6 . .
      . o . 2 . 7 . .
       . . . o 8 . 9
      """,
  },
  Script {
    title: "Three of a Kind",
    patter: "They all look the same from the back row.",
    orders: [
      Order { customer: :dog, length: 3 },
      Order { customer: :punch, length: 3, wish: :without(:herb) },
      Order { customer: :devil, length: 3, wish: :exactly(1, :spicy) },
      Order { customer: :judy, length: 5, wish: :without(:pudding) },
      Order { customer: :constable, length: 5, wish: :exactly(3, :pork) },
      Order { customer: :ghost, length: 4, wish: :only(:pudding) },
    ],
    links: "sppspphhbbbbspppbshhsbs",
    board: """
       @ . . o o o .
      . . o 4 . . . .
       . . 5 3 . 8 9
      ---------------
       . o . 6 . . 7
      o . 2 1 . A o .
       o . . . . o .
      """,
  },
  Script {
    title: "That's the Way to Do It",
    patter: "The whole company, one string and one bite.",
    orders: [
      Order { customer: :devil, length: 3, wish: :only(:spicy) },
      Order { customer: :dog, length: 4, wish: :without(:spicy) },
      Order { customer: :ghost, length: 5, wish: :exactly(2, :pudding) },
      Order { customer: :judy, length: 4, wish: :exactly(1, :herb) },
      Order { customer: :clown, length: 2 },
      Order { customer: :constable, length: 6, wish: :without(:pudding) },
      Order { customer: :punch, length: 3 },
    ],
    links: "phhhhbssbhhhbppphhhhspsssss",
    board: """
       o . . . A o .
      o o . 3 B 9 . .
       . 6 . . . . o
      ---------------
       . . 7 8 2 . o
      5 4 @ . 1 . . .
       . . . o . o C
      """,
  },
]
