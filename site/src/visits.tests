// Checks two tabs against a plain model of what the page should remember.
import json
import random
import test_tabs { BrowserTab, css, open_tab }
import ./grid { Spot }
import ./playing {
  bite_and_wait, chalk, go_to_level, open_in_silence, press_pegs, remark, wound_count,
}
import ./programme
import ./progress { Progress }
import ./samples { first_answer, second_answer }

with test_tabs

// The windings that win levels 1 and 2. No other is tried, so a count of pegs says what's wound.
const answers: List<List<Spot>> = [first_answer, second_answer]

type Step =
  | hint
  | wind
  | unwind
  | start_over
  | bite
  | win
  | reload
  | change_level
  | chalk
  | wipe
  | show_win

data Memory {
  wound: Int = 0,
  is_hinted: Bool = false,
  is_won: Bool = false,
  has_star: Bool = false,
  was_win_hinted: Bool = false,
  marks: Set<Int> = Set(),
  chalk_changes: Int = 0,
}

data Visit {
  level: Int,
  wound: Int = 0,
  is_hinted: Bool = false,
  marks: Set<Int> = Set(),
  chalk_changes_at_win: Int? = none,  // This is none unless it has won, and not moved since.
  is_won: Bool = false,
  was_win_hinted: Bool = false,
}

fn begin_visit(tab: BrowserTab, level: Int, memory: Memory) -> Visit {
  expect remark(tab) == programme.scripts[level - 1].patter and tab.count(css(".hint")) == 0
  Visit {
    level,
    wound: memory.wound,
    is_hinted: memory.is_hinted,
    marks: memory.marks,
    is_won: memory.is_won,
    was_win_hinted: memory.was_win_hinted,
  }
}

fn move_string(wound: Int, edit visit: Visit, edit memory: Memory) {
  if wound == visit.wound { return }
  visit.wound = wound
  memory.wound = wound
  if visit.is_hinted { memory.is_hinted = true }
  if visit.chalk_changes_at_win == memory.chalk_changes and not visit.marks.is_empty() {
    change_chalk(edit visit, edit memory)
  }

  visit.chalk_changes_at_win = none
}

fn change_chalk(edit visit: Visit, edit memory: Memory) {
  memory.marks = visit.marks
  memory.chalk_changes += 1
  if visit.is_hinted { memory.is_hinted = true }
}

fn wind_on(tab: BrowserTab, wound: Int, edit visit: Visit, edit memory: Memory) {
  press_pegs(tab, answers[visit.level - 1][visit.wound..wound])
  move_string(wound, edit visit, edit memory)
}

fn bite(tab: BrowserTab, edit visit: Visit, edit memory: Memory) {
  bite_and_wait(tab)
  if visit.wound < answers[visit.level - 1].size { return tab.click("Tie them up and try again") }

  visit.is_hinted = visit.is_hinted or memory.is_hinted
  memory = Memory {
    is_won: true,
    has_star: memory.has_star or not visit.is_hinted,
    was_win_hinted: visit.is_hinted,
    chalk_changes: memory.chalk_changes,
  }

  visit.is_won = true
  visit.was_win_hinted = visit.is_hinted
  expect remark(tab).contains("a star for needing no hint") == not visit.is_hinted
  visit.chalk_changes_at_win = memory.chalk_changes
  tab.click("See my winding")
}

fn take_step(tab: BrowserTab, step: Step, edit visit: Visit, edit memories: List<Memory>) {
  (level, answer_size) = (visit.level, answers[visit.level - 1].size)
  edit memory = memories[level - 1]
  match step {
    :hint => {
      tab.click("Hint")
      visit.is_hinted = true
      memory.is_hinted = true
    }
    :wind => wind_on(tab, min(visit.wound + 1, answer_size), edit visit, edit memory)
    :unwind => {
      tab.press("u")
      move_string(max(visit.wound - 1, 0), edit visit, edit memory)
    }
    :start_over => {
      tab.press("r")
      move_string(0, edit visit, edit memory)
    }
    :bite => bite(tab, edit visit, edit memory)
    :win => {
      wind_on(tab, answer_size, edit visit, edit memory)
      bite(tab, edit visit, edit memory)
    }
    :chalk => {
      joint = 2 + visit.wound
      chalk(tab, [joint])
      if not visit.marks.swap_remove(joint) { visit.marks.add(joint) }
      change_chalk(edit visit, edit memory)
    }
    :wipe => if not visit.marks.is_empty() {
      tab.click("Wipe chalk")
      visit.marks.clear()
      change_chalk(edit visit, edit memory)
    }
    :show_win => if visit.is_won and visit.wound != answer_size {
      tab.click("How I won")
      if visit.was_win_hinted { visit.is_hinted = true }
      move_string(answer_size, edit visit, edit memory)
    }
    :reload => {
      tab.reload()
      visit = begin_visit(tab, level, memory)
    }
    :change_level => {
      go_to_level(tab, 3 - level)
      visit = begin_visit(tab, 3 - level, memories[2 - level])
    }
  }
}

test "through reloads, levels and tabs, windings and chalk come back, and only unhinted wins get stars" {
  set_time_limit(3m)
  var rng = random.new(each(0..8))
  tabs = [open_in_silence("/?level=1"), open_tab("/?level=1")]
  var visits = List.filled(2, Visit { level: 1 }), memories = List.filled(2, Memory {})
  for _ in 0..85 {
    (which, step) = (rng.below(2), Step.all[rng.below(Step.all.size)])
    take_step(tabs[which], step, edit visits[which], edit memories)
    for i, tab in tabs {
      expect wound_count(tab) == visits[i].wound
      expect tab.count(css(".joint[aria-pressed=true]")) == visits[i].marks.size
      expect tab.is_visible("How I won") == visits[i].is_won
      if visits[i].is_won {
        expect tab.is_disabled("How I won")
          == (visits[i].wound == answers[visits[i].level - 1].size)
      }

      for joint in visits[i].marks {
        expect tab.attribute(css("#joint-{joint}"), "aria-pressed") == "true"
      }
    }

    saved = json.decode<Progress>(tabs[0].stored(:local, "progress") else "\{}")
    for i, memory in memories {
      expect saved.solved.has("Level {i + 1}") == memory.is_won
      expect saved.starred.has("Level {i + 1}") == memory.has_star
    }
  }
}

test "whatever another tab does after a win, the next move keeps the chalk just if it's unchanged" {
  tabs = [open_in_silence("/?level=1"), open_tab("/?level=1")]
  var visits = List.filled(2, Visit { level: 1 }), memories = List.filled(2, Memory {})

  // The second tab begins with a mark, and the first with that and another.
  var steps: List<(Int, Step)> = [(1, :chalk), (0, :reload), (0, :wind), (0, :chalk), (0, :win)]
  for _ in 0..3 { steps.push((1, each(Step.chalk, :wipe, :win, :start_over))) }
  for (which, step) in steps + [(0, :unwind), (0, :reload)] {
    take_step(tabs[which], step, edit visits[which], edit memories)
  }

  expect tabs[0].count(css(".joint[aria-pressed=true]")) == visits[0].marks.size
  for joint in visits[0].marks {
    expect tabs[0].attribute(css("#joint-{joint}"), "aria-pressed") == "true"
  }
}
