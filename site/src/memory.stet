// What the browser remembers of a level until it's next won: its hint, its winding, its chalk and
// its answer, which is the winding of its last win.
//
// Each thing has a key of its own, apart from the wins. So saving one never rewrites another, even
// if two tabs save at the same moment.
import json
import storage
import ./chalk { Chalk }
import ./draft { Draft }
import ./programme { Bill }
import ./progress
import ./round { Round, is_won }

const key_prefix = "unfinished/"
const chalk_prefix = "chalk/"
const answer_prefix = "answer/"
const note_prefix = "cleared at "

// Something that didn't fit. It lasts until a reload, or until another tab replaces what's stored.
data Unsaved { text: Text?, in_place_of: Text? }

var unsaved = Map<Text, Unsaved>()

live other_tabs = storage.watch(key_prefix, on.outside_change: drop_overtaken())

fn drop_overtaken() {
  @unsaved.retain((name, it) => stored(name) == it.in_place_of)
}

fn stored(name: Str) -> Text? { Storage.get(:local, "{key_prefix}{name}") }

fn write(name: Str, text: Str?) -> Bool {
  // A winding, a hint or chalk is never written over the wins.
  claim before Storage.set(_, key, _) { key != progress.save_key }

  Storage.set(:local, "{key_prefix}{name}", text)
}

fn recall(name: Str) -> Text? {
  if @unsaved.get(name) is some(it) { it.text } else { stored(name) }
}

fn store(name: Str, text: Str?) {
  if write(name, text) {
    _ = @unsaved.swap_remove(name)
  } else {
    @unsaved[name] = Unsaved { text, in_place_of: stored(name) }
  }
}

fn answer_name(bill: Bill) -> Text { "{answer_prefix}{bill.label()}" }
fn hint_name(bill: Bill) -> Text { "hint/{bill.label()}" }
fn draft_name(bill: Bill) -> Text { "winding/{bill.label()}" }
fn chalk_name(bill: Bill) -> Text { "{chalk_prefix}{bill.label()}" }

// Any text counts, so a damaged one doesn't give a star away.
pub fn is_hinted(bill: Bill) -> Bool { recall(hint_name(bill)) is not none }

pub fn keep_hint(bill: Bill) { store(hint_name(bill), "true") }

pub fn kept_draft(bill: Bill) -> Draft? { json.try_decode<Draft>(try recall(draft_name(bill))) }

pub fn keep_move(moved: Round) {
  // A win may have cleared the level's hint since this visit had it.
  if moved.was_hinted { keep_hint(moved.bill) }
  is_at_hook = moved.wound.laid_count() == 0
  store(draft_name(moved.bill), if is_at_hook { none } else { json.encode(moved.draft()) })
}

pub fn kept_chalk(bill: Bill) -> Chalk? { json.try_decode<Chalk>(try recall(chalk_name(bill))) }

// Wiped chalk is stored too, so that it overtakes what didn't fit in another tab.
pub fn keep_chalk(chalked: Round) {
  if chalked.was_hinted { keep_hint(chalked.bill) }

  // The old marks go even if there's no room to store anything.
  if chalked.chalk.joints.is_empty() { store(chalk_name(chalked.bill), none) }
  store(chalk_name(chalked.bill), json.encode(chalked.chalk))
}

// A win that clears marks leaves a dated note in their place, which reads as no chalk. Any change
// to the chalk replaces the note and another win doesn't, so while it's there, nothing has changed.
fn clearing_note(bill: Bill) -> Text? {
  text = try recall(chalk_name(bill))
  if text.starts_with(note_prefix) { text } else { none }
}

// Returns the note, or none if there are no marks to restore.
pub fn note_clearing(won: Round) -> Text? {
  if won.chalk.joints.is_empty() { return none }
  if clearing_note(won.bill) is none { store(chalk_name(won.bill), "{note_prefix}{Clock.now()}") }
  clearing_note(won.bill)
}

// Keeps the chalk that a win cleared, unless another tab has changed it since.
pub fn restore_chalk(won: Round, note: Str) {
  if clearing_note(won.bill) == note { keep_chalk(won) }
}

pub fn kept_answer(bill: Bill) -> Draft? { json.try_decode<Draft>(try recall(answer_name(bill))) }

pub fn keep_answer(won: Round) {
  proved require is_won(won)

  store(answer_name(won.bill), json.encode(won.draft()))
}

pub fn forget(bill: Bill) {
  if clearing_note(bill) is none { store(chalk_name(bill), none) }
  store(draft_name(bill), none)
  store(hint_name(bill), none)
}

// Takes out of storage everything whose name is chosen.
fn take_out(is_chosen: fn(Str) -> Bool) -> List<(Text, Text)> {
  var lent = List<(Text, Text)>()
  for key in Storage.keys(:local) {
    name = key.strip_prefix(key_prefix) else continue
    if not is_chosen(name) { continue }
    text = stored(name) else continue

    // A browser that refuses even an empty text would never take this one back.
    if write(name, "") and write(name, none) { lent.push((name, text)) }
  }

  lent
}

fn give_up(name: Str, text: Str) {
  newest = if @unsaved.get(name) is some(it) { it.text } else { text }
  @unsaved[name] = Unsaved { text: newest, in_place_of: none }
}

// Takes the chalk out of storage while a win is saved. If that isn't enough, it takes all but the
// other levels' answers, and at last those too. Then it puts back what fits. The keys are sorted,
// so the hints go back before the windings, and chalk only goes back if all else has.
pub fn lend_room(won: Bill, save_win: fn() -> Bool) {
  chalk = take_out(name => name.starts_with(chalk_prefix))
  var rest = List<(Text, Text)>()
  if not save_win() {
    rest = take_out(name => not name.starts_with(answer_prefix))
    rest += take_out(name => name == answer_name(won))
    if not save_win() {
      rest = take_out(_ => true) + rest
      _ = save_win()
    }
  }

  var is_rest_back = true
  for (name, text) in rest {
    if write(name, text) { continue }
    give_up(name, text)
    is_rest_back = false
  }

  for (name, text) in chalk {
    if not (is_rest_back and write(name, text)) { give_up(name, text) }
  }
}
