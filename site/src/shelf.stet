// Where each level's things lie in the browser's storage, and what happens when that's full.
// memory.stet says what's put here, and when.
//
// Each thing has a key of its own, apart from the wins. So saving one never rewrites another, even
// if two tabs save at the same moment.
import storage
import ./programme { Bill }
import ./progress

// A key is this and then a name, as in "unfinished/hint/Level 2". The word dates from when only
// unfinished levels kept anything. Players' browsers hold it and the folders, so none may change.
const key_prefix = "unfinished/"

pub table Kind | folder: Str {
  hint         | "hint/"
  winding      | "winding/"
  chalk        | "chalk/"
  last_win     | "answer/"
}

fn name_of(kind: Kind, bill: Bill) -> Text { "{kind.folder}{bill.label()}" }
fn kind_of(name: Str) -> Kind? { Kind.all.first_where(kind => name.starts_with(kind.folder)) }

// Something that didn't fit. It lasts until a reload, or until another tab replaces what's stored.
data Unsaved { text: Text?, in_place_of: Text? }

var unsaved = Map<Text, Unsaved>()

live other_tabs = storage.watch(key_prefix, on.outside_change: drop_overtaken())

fn drop_overtaken() { @unsaved.retain((name, it) => read(name) == it.in_place_of) }

fn read(name: Str) -> Text? { Storage.get(:local, "{key_prefix}{name}") }

fn write(name: Str, text: Str?) -> Bool {
  // A winding, a hint or chalk is never written over the wins.
  claim before Storage.set(_, key, _) { key != progress.save_key }

  Storage.set(:local, "{key_prefix}{name}", text)
}

pub fn recall(kind: Kind, bill: Bill) -> Text? {
  name = name_of(kind, bill)
  if @unsaved.get(name) is some(it) { it.text } else { read(name) }
}

// This removes the thing if the text is none.
pub fn store(kind: Kind, bill: Bill, text: Str?) {
  name = name_of(kind, bill)
  if write(name, text) {
    _ = @unsaved.swap_remove(name)
  } else {
    @unsaved[name] = Unsaved { text, in_place_of: read(name) }
  }
}

// What gives up its room to a win, from first to last. A batch comes out of storage together, and
// only if the win didn't fit without it. Then whatever fits goes back, from the last row up.
table Lender     | batch: Int {
  chalk          | 1
  own_last_win   | 2
  winding        | 2
  hint           | 2
  other_last_win | 3
}

const last_batch = Lender.other_last_win.batch

fn lender_of(name: Str, winner: Bill) -> Lender {
  match kind_of(name) {
    some(:chalk) => :chalk
    some(:hint) => :hint
    some(:last_win) if name == name_of(:last_win, winner) => :own_last_win
    some(:last_win) => :other_last_win
    // Whatever another version may have left counts as a winding.
    some(:winding) | none => :winding
  }
}

data Loan { lender: Lender, name: Text, text: Text }

// Makes room for a win on this level. `try_to_save` returns false if the win still doesn't fit.
pub fn lend_room(winner: Bill, try_to_save: fn() -> Bool) {
  var loans = List<Loan>()
  for batch in 1..=last_batch {
    loans += take_out(batch, winner)
    if try_to_save() { break }
  }

  put_back(loans)
}

fn take_out(batch: Int, winner: Bill) -> List<Loan> {
  var loans = List<Loan>()
  for key in Storage.keys(:local) {
    name = key.strip_prefix(key_prefix) else continue
    lender = lender_of(name, winner)
    if lender.batch != batch { continue }
    text = read(name) else continue

    // A browser that refuses even an empty text would never take this one back.
    if write(name, "") and write(name, none) { loans.push(Loan { lender, name, text }) }
  }

  loans
}

// Chalk is small enough to fit where a winding didn't, but it only goes back if all else has.
fn put_back(loans: [Loan]) {
  var is_rest_back = true
  for loan in loans.sorted_by(loan => -Int(loan.lender)) {
    may_go_back = loan.lender != :chalk or is_rest_back
    if may_go_back and write(loan.name, loan.text) { continue }
    give_up(loan)
    if loan.lender != :chalk { is_rest_back = false }
  }
}

// What doesn't go back counts as not having fitted.
fn give_up(loan: Loan) {
  newest = if @unsaved.get(loan.name) is some(it) { it.text } else { loan.text }
  @unsaved[loan.name] = Unsaved { text: newest, in_place_of: none }
}
