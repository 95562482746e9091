// Tests of what becomes of a plan that Start from or Open replaces.
import test_tabs { BrowserTab, becomes_true, css, role, wait }

import ./helpers { drag_by, open_file, open_planner, start_from }

with test_tabs

// Opens a file that holds a bare plan with this title.
fn open_titled(tab: BrowserTab, title: Str) {
  open_file(tab, `{"shutter":{"from":0,"to":9},"title":"` + title + `"}`)
  expect becomes_true(1s, () => tab.value("Title") == title)
}

// What Start from has below the examples.
fn listed(tab: BrowserTab) -> List<Text> {
  tab.click("Start from")
  labels = tab.texts(role(:menuitem))
  tab.press("escape")
  expect labels[..4] == ["Awa, twice over", "Saturday night", "The visitor", "An empty studio"]
  labels[4..]
}

test "a plan outlasts a look at two examples and a reload, with every setting" {
  tab = open_planner()
  expect listed(tab) == []
  tab.type("Title", "Wedding")
  wedding = tab.stored(:local, "plan")
  start_from(tab, "The visitor")
  start_from(tab, "Saturday night")
  tab.reload()
  expect listed(tab) == ["Wedding"]
  start_from(tab, "Wedding")
  expect tab.stored(:local, "plan") == wedding and tab.value("Title") == "Wedding"
}

test "the last five plans are listed, and one that's replaced again moves to the top" {
  tab = open_planner()
  for title in ["A", "B", "C", "D", "E", "F", "G"] { open_titled(tab, title) }
  expect listed(tab) == ["F", "E", "D", "C", "B"]
  start_from(tab, "D")
  start_from(tab, "The visitor")
  expect listed(tab) == ["D", "G", "F", "E", "C"]
}

test "the oldest plan opens when it's chosen, and drops off the list" {
  tab = open_planner()
  for title in ["A", "B", "C", "D", "E", "F", "G"] { open_titled(tab, title) }
  expect listed(tab) == ["F", "E", "D", "C", "B"]
  start_from(tab, "B")
  expect tab.value("Title") == "B" and listed(tab) == ["G", "F", "E", "D", "C"]
}

test "a plan that's replaced by its exact copy isn't listed" {
  tab = open_planner()
  for _ in 0..2 { open_titled(tab, "Wedding") }
  wait(1s)
  expect listed(tab) == []
}

test "two tabs share the list, and neither loses what the other put on it" {
  (first, second) = (open_planner(), open_planner())
  for (tab, title) in [(first, "A"), (second, "B"), (first, "C"), (second, "D")] {
    tab.type("Title", title)
    start_from(tab, "An empty studio")
  }

  expect listed(first) == ["D", "C", "B", "A"] and listed(second) == ["D", "C", "B", "A"]
}

type Way = example | file | listed_plan

fn replace_by(tab: BrowserTab, way: Way) {
  match way {
    :example => start_from(tab, "An empty studio")
    :file => open_titled(tab, "From a file")
    :listed_plan => start_from(tab, "Earlier")
  }
}

// The plan that's open is the first example again, and "Earlier" has been replaced.
fn open_with_a_past() -> BrowserTab {
  tab = open_planner()
  open_titled(tab, "Earlier")
  start_from(tab, "Awa, twice over")
  tab
}

type Work = retitled | blank_title | dragged | in_another_tab

test "however a plan was made and is replaced, all of it can be had back after a reload" {
  set_time_limit(2m)
  (work, way) = (Work.all[each(0..Work.all.size)], Way.all[each(0..Way.all.size)])
  tab = open_with_a_past()
  match work {
    :retitled => tab.type("Title", "Wedding")
    :blank_title => tab.type("Title", " \u{a0}")
    :dragged => drag_by(tab, "Flash at 2 s", 1.0)
    :in_another_tab => {
      // This tab is asleep, and isn't told.
      theirs = tab.stored(:local, "plan")?.replace("Awa, twice over", "Theirs")
      tab.hide()
      tab.store(:local, "plan", theirs, is_heard: false)
      tab.show()
    }
  }

  made = tab.stored(:local, "plan")
  replace_by(tab, way)
  expect tab.stored(:local, "plan") != made
  tab.reload()
  label = ["Wedding", "Untitled", "Awa, twice over", "Theirs"][Int(work)]
  expect listed(tab) == [label, "Earlier"]
  tab.click("Start from")
  for key in ["end", "up", "enter"] { tab.press(key) }
  expect tab.stored(:local, "plan") == made
}

test "however a plan is replaced, the page says so each time that the browser won't keep it" {
  set_time_limit(2m)
  way = Way.all[each(0..Way.all.size)]
  tab = open_with_a_past()
  tab.set_storage_full(true)
  tab.type("Title", "Wedding")
  for is_full in [true, true, false] {
    tab.set_storage_full(is_full)
    replace_by(tab, way)
    expect tab.has_text(css("body"), "This browser wouldn't keep “Wedding”") == is_full
    if is_full {
      tab.click(css("[data-kind=error] button"))
      tab.click("Undo")
      expect tab.value("Title") == "Wedding"
    }
  }

  tab.reload()
  expect listed(tab) == ["Wedding", "Earlier"]
}
