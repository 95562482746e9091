# Reviews

## 2027-01-08, of 996eb54

I drove the built page in Chromium, with no real voice, phone or printer. Places are in pixels from
the frame's left edge. Apart from what's listed below, these came out right:

- 14 random plans with covers, walkers, lamps and both kinds of flash, scrubbed to and fro. A moment
  always gave the same pixels, no later moment was darker, and the sheet had the finished photograph.
- The first example's shoot in real time with a flash at Close, Saturday night's sheet as an A4 PDF,
  and a printed count of 122 calls.
- Odd titles and names, files that were cut short, doubled or opened twice, a tab that came back
  after another had changed the plan, and keys pressed over the sheet and the shoot.

### Bugs

**1. Play shows the wrong photograph, with no warning, if it's pressed while the film is developing.**

- *Input.* On a first visit, open a plan with the shutter open from 1 s to 31 s, the room's light at
  3, and one flash at Close. Two sitters swap places between 150 and 570 three times, taking 10 s each
  time. Press Play straight after opening it, with *So far* chosen.
- *Right answer.* The photograph starts black and builds up with the playhead, or else the page says
  that it isn't ready. SPEC.md has it show "all the light gathered so far", which is "never taken away".
- *What it did.* "Developing…" went away. Until 5.4 s the page showed the first example's finished
  photograph and its two faces, above "0 of 1 flash". Then it showed the new plan's finished
  photograph, with the flash that isn't due until 31 s. At 6.45 s, still playing forward, that went
  dark, from a mean level of 93 to 24.
- An edit does it too. In Saturday night with the playhead at Close, choose *Wax-print flowers* and
  press Play at once: the old finished photograph stays for 1 s. With six sitters walking for a
  minute, the previous plan's photograph stayed for 29 s of play.

**2. A new path can erase a lamp's trail that comes wholly after it.**

- *Input.* In an empty studio, add a lamp at 5 s, and set it to *In front* at 50. Add a point at 9 s,
  and set it to *Off* at 650. The sheet has Gold on from 5 s to 9 s. Put the playhead at 1 s, and
  press *Halo*, which runs from 1 s to 5 s.
- *Right answer.* Gold is still lit from 5 s to 9 s. README.md says that a new path "replaces what the
  lamp did in that time", and that the lamp is off on its way there. Neither covers what comes after.
- *What it did.* The sheet has only the halo, from 1 s to 5 s. The later trail is gone with no
  message, though nothing overlapped it. Likewise, a halo from 2 s to 6 s erased all of a trail from
  5 s to 20 s.

### For the owner to decide

1. **Should choosing the oldest replaced plan push it off the list?** Open seven plans, A to G, so
   that the list is F, E, D, C, B. Choose B, and the list is G, F, E, D, C. Press Undo and reload, and
   B is gone for good. That follows "the last five", but README.md also says that "choosing one
   doesn't take it off".
2. **Should a flash that comes late in a long call be warned of?** Three sitters arrive at 5 s, for a
   flash at 5 s. The call is "Awa, hold. Madou, hold. Fanta, hold. Flash!" By the page's own 0.3 s a
   word, "Flash!" comes 1.8 s late, and there's no warning.
3. **Should a sitter be told the pose that a flash catches her in as she leaves?** Awa stands at 200.
   From 8 s to 12 s she goes to 920, dancing and facing Right, and a flash fires at Close, at 10 s. It
   catches her in the frame, halfway into the dance, but she hears only "Awa, leave to your left."
4. **Should a flash at Close catch a sitter just where the room shows her?** It has her 0.05 s
   earlier. If she goes from 200 to 520 and arrives at Close, her face falls 1 pixel short after a
   move of 3 s, 3 after 1 s, and 37 (14 cm) after 0.25 s. She isn't told to hold, either.
5. **Should half a face be listed?** Flash Awa at -5, move her to 500, and fire a wide flash. The cloth
   shows through the half face at the frame's edge, but the list has only the other face, as "clear".

## 2027-01-08, of c878b88

I drove the released site in Chromium with mouse, key and touch events, and looked where the review
above didn't. Its two bugs are still open, since no code has changed. There was no real voice, phone or
printer. Apart from what's listed below, these came out right:

- About 1,900 random presses, drags and keys, at a desk's size and a phone's, with keys and a second
  tab's edits in the middle of drags. Nothing panicked, and at each check the timeline, the photograph
  and the faces matched a fresh tab's.
- Two fingers at once, a drag let go outside the timeline, and an item undone under a finger.
- Ghosts on all five cloths, under six flashes each. Every ghost was marked, and no clear face was.
  A saved PNG had just the finished photograph's pixels.
- Full storage, a stored plan that can't be read, and the sheet with the server gone.
- A minute with 59 flashes and six lamps of 240 points each. It developed in 9 s, its sheet made an
  A4 PDF of 11 pages, and its count printed whole after being scrolled.

### Bugs

**1. A new path erases the trail that leads up to it, if it begins on a lit point.** Bug 2 above is
about a trail after the path. This one is before it.

- *Input.* In an empty studio, add a lamp at 1 s, and set it to *In front* at 50. Add a point at 5 s,
  and move it to 650. That leaves the playhead at 5 s, and a line across the photograph. Press *Halo*,
  to go on from there.
- *Right answer.* The line from 1 s to 5 s stays. README.md says that a new path "replaces what the
  lamp did in that time", and that the lamp is off "on its way there from its last point". Its last
  point is the one at 5 s, and the line comes before that.
- *What it did.* The point at 1 s was turned off, with no message. The photograph at 4.95 s is black,
  and the sheet has only the halo, from 5 s to 9 s. *Ring*, *Spiral* and *By hand* turn it off too. With
  the playhead at 5.25 s, or the point at 5 s set to *Off*, the line stays. Undo brings it back.

### For the owner to decide

1. **Should the shoot say when it hasn't kept time?** With the window minimized, the first example's
   calls came up to 0.9 s late, and unevenly: "Gold in front." at 5.37 s for 4.5 s, and then "Gold
   behind." at 6.37 s for 6 s. With the page frozen for 17 s, as a phone may do for an incoming call,
   11 stale calls were queued at once, with both flashes among them. Each shoot ended with "That's the
   photograph." I timed when calls were handed to the voice, and a real one may keep a page awake.
2. **Should a new flash be aimed at a sitter who has left?** Start from The visitor, and add a flash
   where the playhead is. It's aimed at Madou, 210 cm right and out of the frame, though Fanta is still
   sitting in it. The photograph hardly changes (a mean level of 75 to 76), the film has "3 of 3
   flashes", and there's no warning. A new halo does pass over a sitter who's out of the frame.
3. **Should + change the plan before the new key has been touched?** In the first example, add a pose
   for Awa at 13.75 s. She's now called at 10.75 s and not at 12 s, so she walks for 1.25 s before the
   cover goes on, with no warning. Likewise, on a straight trail from 200 at 2 s to 600 at 6 s, a point
   added at 2.25 s makes the lamp back up to 182 first.
4. **Should the worst ghost be in sight?** The list under the photograph shows three faces, from the
   left, and the rest have to be scrolled to. With Awa in four places, it showed faint ghosts of 5%,
   5% and 6%, and hid a strong one of 31%.
