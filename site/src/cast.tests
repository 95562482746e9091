// Tests of editing sitters and lamps.
import test_tabs { css }

import ./helpers { in_photograph, in_room, open_planner, scrub_to, start_from, text_of }

with test_tabs

test "a pose's place and a sitter's dye show in both pictures" {
  tab = open_planner()
  tab.click("Finished")
  tab.click("Awa's pose at 15 s")
  expect tab.is_visible("Awa, pose 2 of 2")
  tab.type("Place", "650")
  expect in_room(tab, 650, 400).r > 50 and in_room(tab, 500, 400).r < 50
  expect in_photograph(tab, 650, 400).r > 150
  tab.click("Emerald")
  expect in_photograph(tab, 650, 400).g > in_photograph(tab, 650, 400).r
}

test "a pose is added between two others, and removed again" {
  tab = open_planner()
  scrub_to(tab, 8.0)
  tab.click("Add a pose for Awa")
  tab.click("Dancing")
  expect text_of(tab, ".held") == "Chin on hand | Dancing | Hands on hips"
  tab.click("Remove pose")
  expect text_of(tab, ".held") == "Chin on hand | Hands on hips"
}

test "a name that's left half typed is kept, and a blank one has a stand-in" {
  tab = open_planner()
  tab.click("Awa's pose at 0 s")
  tab.type("Name", "Kadi")
  tab.click("Flash at 2 s")
  tab.click("Kadi's pose at 0 s")
  tab.type("Name", " ")
  expect tab.is_visible("Sitter, pose 1 of 2")
}

test "a second sitter with the same name is numbered, wherever she's named" {
  tab = open_planner()
  tab.click("Add a sitter")
  tab.type("Name", "Awa")
  scrub_to(tab, 12.0)
  expect text_of(tab, ".name").contains("Awa | Awa 2")
  tab.click("Add a pose for Awa 2")
  tab.click("Dancing")
  expect tab.is_visible("Awa 2, pose 2 of 2") and tab.is_visible("Awa 2's pose at 12 s")
  scrub_to(tab, 17.0)
  expect text_of(tab, ".faces li").contains("Awa 2, dancing")
  tab.click("Count")
  expect text_of(tab, "tbody tr").contains("12 s Cover. Awa 2, hold. Awa, mark B")
}

test "Awa hides the ring behind her, until it's brought in front or she leaves" {
  tab = open_planner()
  tab.click("Finished")
  hidden = in_photograph(tab, 560, 247)
  tab.click("Teal lamp at 18 s")
  tab.type("Brightness", "10")
  expect in_photograph(tab, 560, 247) == hidden
  tab.click("In front")
  expect in_photograph(tab, 560, 247).g > hidden.g + 40
  tab.click("Behind")
  expect in_photograph(tab, 560, 247) == hidden
  tab.click("Awa's pose at 0 s")
  tab.click("Remove sitter")
  expect in_photograph(tab, 560, 247).g > hidden.g + 40
}

test "a new lamp traces a halo round the sitter, and the shutter waits for it" {
  tab = open_planner()
  before = in_photograph(tab, 617, 115)
  tab.click("Add a lamp")
  tab.click("Halo")
  expect tab.is_visible("Rose lamp, point 9 of 9") and tab.is_visible("Shutter closes at 28 s")
  expect in_photograph(tab, 617, 115).r > 230
  tab.click("Remove lamp")
  expect in_photograph(tab, 617, 115).r <= before.r + 1
}

test "a halo passes over a sitter who has left, and circles the next" {
  tab = open_planner()
  start_from(tab, "The visitor")
  scrub_to(tab, 12.0)
  tab.click("Add a lamp")
  tab.click("Halo")
  expect tab.is_visible("Shutter closes at 17 s")
  tab.click("Shoot sheet")
  expect text_of(tab, "#sheet-lamps :is(h4, figcaption p)").ends_with(
    "Gold. Wand, for a ribbon. Brightness 5 of 10. | "
      + "On at 12 s (45 cm left, 92 cm up) | Off at 16 s (45 cm left, 92 cm up)"
  )
}

test "a pose that's added over halfway through a move brings that move and its call forward" {
  tab = open_planner()
  scrub_to(tab, 13.75)
  tab.click("Add a pose for Awa")
  call = "Awa, mark B, hands on hips, face your right."
  expect text_of(tab, ".caution") == "There's no time to say “{call}” before 12 s."
  tab.click("Count")
  expect text_of(tab, "tbody tr")
    .contains("| 10.75 s {call} | 12 s Cover. | 13.75 s Awa, hold. | 16 s Uncover. |")
}

test "a seventh sitter or lamp is numbered, and Delete takes a lamp's only point but no shutter" {
  set_time_limit(2m)
  tab = open_planner()
  start_from(tab, "An empty studio")
  for _ in 0..7 { tab.click("Add a sitter") }
  for _ in 0..7 { tab.click("Add a lamp") }
  lanes = "Shutter | Cover | Flash | Awa | Madou | Fanta | Sékou | Oumou | Bakary | Awa 2 | "
    + "Gold lamp | Rose lamp | Teal lamp | Violet lamp | Green lamp | White lamp"
  expect text_of(tab, ".name") == "{lanes} | Gold 2 lamp"
  tab.press("delete")
  expect text_of(tab, ".name") == lanes

  before = tab.stored(:local, "plan")
  tab.click(css(".shutter .bar"))
  expect text_of(tab, ".inspector h2") == "Shutter"
  tab.press("delete")
  expect tab.stored(:local, "plan") == before
}
