// The levels, in the order that they're played.
import ./acts/one
import ./acts/three
import ./acts/two
import ./encore
import ./level { Level, Script }

pub const scripts: List<Script> = one.scripts + two.scripts + three.scripts

pub table Act | title: Str                | first: LevelNumber | last: LevelNumber {
  one         | "Act I: Plain Pork"       | 1                  | 6
  two         | "Act II: Something Spicy" | 7                  | 12
  three       | "Act III: Full House"     | 13                 | 18
}

pub const level_count = 18

pub type LevelNumber = Int where 1 <= it <= level_count
pub type EncoreNumber = Int where 1 <= it <= 999_999

// Says which level is meant, as an address does.
pub type Bill = level(LevelNumber) | encore(EncoreNumber)

pub fn Bill.level_to_play(self) -> Level {
  match self {
    :level(number) => scripts[number - 1].level()
    :encore(number) => encore.invent(number)
  }
}

pub fn Bill.next(self) -> Bill {
  match self {
    :level(number) => if number < level_count { :level(number + 1) } else { :encore(1) }
    :encore(number) => :encore(EncoreNumber.of(number + 1) else 1)
  }
}

// This is also what the bill is saved as.
pub fn Bill.label(self) -> Text {
  match self {
    :level(number) => "Level {number}"
    :encore(number) => "Encore {number}"
  }
}

pub fn read_encore_label(label: Str) -> EncoreNumber? {
  claim every number: EncoreNumber { (result == number) == (label == Bill.encore(number).label()) }

  number = try EncoreNumber.of(try (try label.strip_prefix("Encore ")).to_int())
  if Bill.encore(number).label() == label { number } else { none }
}

pub fn Bill.address(self) -> Href {
  match self {
    :level(number) => "?level={number}"
    :encore(number) => "?encore={number}"
  }
}

// Reads an address's parameters, which anyone may have typed.
pub fn read_bill(level_text: Str?, encore_text: Str?) -> Bill? {
  if level_text is some(text) { return Bill.level(try LevelNumber.of(try text.to_int())) }
  Bill.encore(try EncoreNumber.of(try (try encore_text).to_int()))
}
