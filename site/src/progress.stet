// Which levels the player has solved. This is saved in the browser.
import json { Json }
import ./programme { Bill, EncoreNumber }
import ./round { Round, is_won }

pub const save_key = "progress"

// A star is for solving a level without a hint.
pub data Progress { solved: Set<Text> = Set(), starred: Set<Text> = Set() }
pub Progress is Json

pub fn Progress.has_solved(self, bill: Bill) -> Bool { @solved.has(bill.label()) }
pub fn Progress.has_star(self, bill: Bill) -> Bool { @starred.has(bill.label()) }

pub fn Progress.record_win(edit self, won: Round) {
  proved require is_won(won)
  claim @has_solved(won.bill)
  claim @has_star(won.bill) == (not won.was_hinted or old @has_star(won.bill))

  // Playing again never costs anything that was won before.
  claim every label in old @solved { @solved.has(label) }
  claim every label in old @starred { @starred.has(label) }

  // No other level gains a win or a star.
  claim every other: Bill {
    if other != won.bill {
      @has_solved(other) == old @has_solved(other) and @has_star(other) == old @has_star(other)
    }
  }

  @solved.add(won.bill.label())
  if not won.was_hinted { @starred.add(won.bill.label()) }
}

// Takes in the wins and stars of another tab.
pub fn Progress.merge(edit self, other: Progress) {
  claim every label: Text {
    @solved.has(label) == (old @solved.has(label) or other.solved.has(label))
      and @starred.has(label) == (old @starred.has(label) or other.starred.has(label))
  }

  for label in other.solved { @solved.add(label) }
  for label in other.starred { @starred.add(label) }
}

// This is none unless the text can be written back as it is, since another version's save may hold
// more than this one can keep.
pub fn read_whole(text: Str) -> Progress? {
  progress = try json.try_decode<Progress>(text)
  if json.encode(progress) == text { progress } else { none }
}

pub fn Progress.first_unsolved(self, from: Bill) -> Bill {
  var bill = from
  for _ in 0..@solved.size {
    if @has_solved(bill) { bill = bill.next() }
  }

  bill
}

// The encores for the programme: each that's been won and the first that hasn't, in order.
pub fn Progress.listed_encores(self) -> List<EncoreNumber> {
  claim every number: EncoreNumber {
    result.has(number)
      == (@has_solved(:encore(number)) or @first_unsolved(:encore(1)) == :encore(number))
  }

  claim every i in 1..result.size { result[i - 1] < result[i] }

  var numbers = Set<EncoreNumber>()
  next = @first_unsolved(:encore(1))
  if next is :encore(number) { numbers.add(number) }
  for label in @solved {
    invariant every other: EncoreNumber {
      bill = Bill.encore(other)
      numbers.has(other) == (bill == next or (@has_solved(bill) and not _rest.has(bill.label())))
    }

    number = programme.read_encore_label(label) else continue
    numbers.add(number)
  }

  numbers.into_list().sorted()
}
