// What the browser remembers of a level until it's next won: its hint and its winding.
//
// Each thing has a key of its own, apart from the wins. So saving one never rewrites another, even
// if two tabs save at the same moment.
import json
import storage
import ./draft { Draft }
import ./programme { Bill }
import ./progress
import ./round { Round }

const key_prefix = "unfinished/"

// Something that didn't fit. It lasts until a reload, or until another tab replaces what's stored.
data Unsaved { text: Text?, in_place_of: Text? }

var unsaved = Map<Text, Unsaved>()

live other_tabs = storage.watch(key_prefix, on.outside_change: drop_overtaken())

fn drop_overtaken() {
  @unsaved.retain((name, it) => stored(name) == it.in_place_of)
}

fn stored(name: Str) -> Text? { Storage.get(:local, "{key_prefix}{name}") }

fn write(name: Str, text: Str?) -> Bool {
  // A winding or a hint is never written over the wins.
  claim before Storage.set(_, key, _) { key != progress.save_key }

  Storage.set(:local, "{key_prefix}{name}", text)
}

fn recall(name: Str) -> Text? {
  if @unsaved.get(name) is some(it) { it.text } else { stored(name) }
}

fn store(name: Str, text: Str?) {
  if write(name, text) {
    _ = @unsaved.swap_remove(name)
  } else {
    @unsaved[name] = Unsaved { text, in_place_of: stored(name) }
  }
}

fn hint_name(bill: Bill) -> Text { "hint/{bill.label()}" }
fn draft_name(bill: Bill) -> Text { "winding/{bill.label()}" }

// Any text counts, so a damaged one doesn't give a star away.
pub fn is_hinted(bill: Bill) -> Bool { recall(hint_name(bill)) is not none }

pub fn keep_hint(bill: Bill) { store(hint_name(bill), "true") }

pub fn kept_draft(bill: Bill) -> Draft? { json.try_decode<Draft>(try recall(draft_name(bill))) }

pub fn keep_move(moved: Round) {
  // A win may have cleared the level's hint since this visit had it.
  if moved.was_hinted { keep_hint(moved.bill) }
  is_at_hook = moved.wound.laid_count() == 0
  store(draft_name(moved.bill), if is_at_hook { none } else { json.encode(moved.draft()) })
}

pub fn forget(bill: Bill) {
  store(draft_name(bill), none)
  store(hint_name(bill), none)
}

// Takes everything out of storage while a win is saved, and then puts back what fits. The keys are
// sorted, so the hints go back before the windings.
pub fn lend_room(save_win: fn()) {
  var lent = List<(Text, Text)>()
  for key in Storage.keys(:local) {
    name = key.strip_prefix(key_prefix) else continue
    text = stored(name) else continue

    // A browser that refuses even an empty text would never take this one back.
    if write(name, "") and write(name, none) { lent.push((name, text)) }
  }

  save_win()
  for (name, text) in lent {
    if write(name, text) { continue }
    newest = if @unsaved.get(name) is some(it) { it.text } else { text }
    @unsaved[name] = Unsaved { text: newest, in_place_of: none }
  }
}
