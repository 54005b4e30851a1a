// In the second act, the customers care what's in their pieces. sketch.stet says how to read the
// boards.
import ../level { Script }
import ../orders { Order }

pub const scripts: List<Script> = [
  Script {
    title: "Speak of the Devil",
    patter: "The red ones are spicy, and he'll have nothing else.",
    orders: [
      Order { customer: :devil, length: 3, wish: :only(:spicy) },
      Order { customer: :punch, length: 3 },
      Order { customer: :judy, length: 2 },
    ],
    links: "pppppsss",
    board: """
       . . . . . . .
      . . . o . . . 3
       o . @ . 1 . .
      ---------------
       . . . . o 2 .
      . . o . . . . .
       . . o . . . .
      """,
  },
  Script {
    title: "The Usual",
    patter: "Two threes, a five, and one with only the spicy links.",
    orders: [
      Order { customer: :judy, length: 3 },
      Order { customer: :clown, length: 3 },
      Order { customer: :punch, length: 5 },
      Order { customer: :devil, length: 4, wish: :only(:spicy) },
    ],
    links: "psspsspppppssss",
    board: """
       @ . o . . . o
      . . . 3 4 . . .
       . . . . . . .
      ---------------
       . 2 1 . o . .
      o . o . . . . o
       . . . . . . 5
      """,
  },
  Script {
    title: "Not for the Dog",
    patter: "Look along the string first, and work out where it has to break.",
    orders: [
      Order { customer: :dog, length: 4, wish: :without(:spicy) },
      Order { customer: :constable, length: 4 },
      Order { customer: :devil, length: 2, wish: :only(:spicy) },
      Order { customer: :ghost, length: 3 },
    ],
    links: "ppppsssssssss",
    board: """
       . . . . o o 6
      . o . 4 . . . .
       . . . . . . .
      ---------------
       . 3 2 . 5 o .
      . @ 1 . . o . .
       . . o . . . .
      """,
  },
  Script {
    title: "Eat Your Greens",
    patter: "The green ones are herb. Judy wants two, and not a leaf more.",
    orders: [
      Order { customer: :judy, length: 4, wish: :exactly(2, :herb) },
      Order { customer: :punch, length: 3, wish: :without(:herb) },
      Order { customer: :constable, length: 5 },
      Order { customer: :clown, length: 2 },
    ],
    links: "pppphphpphhppp",
    board: """
       . o o . . . .
      . . . o . o . 7
       . . o 5 . . .
      ---------------
       . . 4 . . . .
      . @ 1 3 . 6 . o
       . . 2 . . . .
      """,
  },
  Script {
    title: "Black as Night",
    patter: "The Ghost has come back for the black pudding.",
    orders: [
      Order { customer: :ghost, length: 3, wish: :only(:pudding) },
      Order { customer: :judy, length: 3, wish: :without(:pudding) },
      Order { customer: :clown, length: 4, wish: :exactly(1, :spicy) },
      Order { customer: :dog, length: 2 },
      Order { customer: :punch, length: 4 },
    ],
    links: "bbbppppsssppbsbb",
    board: """
       . o @ . 6 . .
      . . . o 3 . . .
       o 1 . . . . .
      ---------------
       . . 2 . . 4 5
      . o . o . o o .
       . . . . . o .
      """,
  },
  Script {
    title: "Odds and Ends",
    patter: "A single sausage can only come off one end of the string or the other.",
    orders: [
      Order { customer: :dog, length: 1 },
      Order { customer: :ghost, length: 1 },
      Order { customer: :constable, length: 6, wish: :without(:spicy) },
      Order { customer: :devil, length: 4, wish: :exactly(2, :spicy) },
      Order { customer: :judy, length: 3, wish: :only(:herb) },
    ],
    links: "hpppphhhsshhhhh",
    board: """
       . 3 . . o . .
      . 2 . . o . o .
       o 1 . . . 5 6
      ---------------
       @ . . . . 7 .
      . . o . 4 . o .
       . o . . o . .
      """,
  },
]
