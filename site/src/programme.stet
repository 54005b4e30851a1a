// The levels, in the order that they're played.
import ./acts/one
import ./acts/three
import ./acts/two
import ./level { Level, Script }

pub const scripts: List<Script> = one.scripts + two.scripts + three.scripts

pub table Act | title: Str                | first: LevelNumber | last: LevelNumber {
  one         | "Act I: Plain Pork"       | 1                  | 6
  two         | "Act II: Something Spicy" | 7                  | 12
  three       | "Act III: Full House"     | 13                 | 18
}

pub const level_count = 18

pub type LevelNumber = Int where 1 <= it <= level_count

// Says which level is meant, as an address does.
pub type Bill = level(LevelNumber)

pub fn Bill.level_to_play(self) -> Level {
  match self {
    :level(number) => scripts[number - 1].level()
  }
}

pub fn Bill.next(self) -> Bill {
  match self {
    :level(number) => :level(LevelNumber.of(number + 1) else 1)
  }
}

// This is also what the bill is saved as.
pub fn Bill.label(self) -> Text {
  match self {
    :level(number) => "Level {number}"
  }
}

pub fn Bill.address(self) -> Href {
  match self {
    :level(number) => "?level={number}"
  }
}

// Reads an address's parameter, which anyone may have typed.
pub fn read_bill(level: Str?) -> Bill? { Bill.level(try LevelNumber.of(try (try level).to_int())) }
