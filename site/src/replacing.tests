// Tests of what becomes of a plan that Start from or Open replaces.
import test_tabs { BrowserTab, becomes_true, role }

import ./helpers { open_planner }

with test_tabs

fn start_from(tab: BrowserTab, label: Str) {
  tab.click("Start from")
  tab.click(role(:menuitem, label))
}

// Opens a file that holds a bare plan with this title.
fn open_file(tab: BrowserTab, title: Str) {
  text = `{"shutter":{"from":0,"to":9},"title":"` + title + `"}`
  tab.add_file("plan.json", "application/json", text.bytes)
  tab.type("Open", "plan.json")
  expect becomes_true(1s, () => tab.value("Title") == title)
}

// What Start from has below the examples.
fn listed(tab: BrowserTab) -> List<Text> {
  tab.click("Start from")
  labels = tab.texts(role(:menuitem))
  tab.press("escape")
  expect labels[..4] == ["Awa, twice over", "Saturday night", "The visitor", "An empty studio"]
  labels[4..]
}

test "a plan outlasts a look at two examples and a reload, with every setting" {
  tab = open_planner()
  expect listed(tab) == []
  tab.type("Title", "Wedding")
  wedding = tab.stored(:local, "plan")
  start_from(tab, "The visitor")
  start_from(tab, "Saturday night")
  tab.reload()
  expect listed(tab) == ["Wedding"]
  start_from(tab, "Wedding")
  expect tab.stored(:local, "plan") == wedding and tab.value("Title") == "Wedding"
}

test "the last five plans are listed, and one that's replaced again moves to the top" {
  tab = open_planner()
  for title in ["A", "B", "C", "D", "E", "F", "G"] { open_file(tab, title) }
  expect listed(tab) == ["F", "E", "D", "C", "B"]
  start_from(tab, "D")
  start_from(tab, "The visitor")
  expect listed(tab) == ["D", "G", "F", "E", "C"]
}
