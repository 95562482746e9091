# Long Exposure Portrait Planner

A web page for planning a portrait that's made in one long exposure: a sitter who appears twice
against a patterned cloth, circled by a ribbon of light. One view shows the room now, and the other
shows all the light that the film has gathered. It's written in Stet, whose pages are experimental,
and has only been tried in Chromium.

    stet run --watch    # serves it, and prints the address
    stet prove          # proves the rules
    stet test           # runs the tests, for which it needs Chromium
    stet release        # writes the site to site/dist, for any static host

## Using it

- **Watch.** Press Play, or drag along the ruler. *Finished* shows the whole exposure while you edit.
- **Plan.** Drag anything on the timeline, or pick it to see its settings. Each **+** adds a cover,
  a flash, a pose or a lamp's point at the playhead. Sitters and points can be dragged in the room.
- **End on a flash.** For a sharp figure with her blur behind her, turn on a flash's *Fire at Close*.
- **Paint with light.** Pick a lamp, and trace a spiral, a ring or a halo, or draw a path by hand.
- **Look for ghosts.** Under the photograph, each face says how much of its light came off the
  cloth, and *Mark ghosts* shows where. To cure the first example's, narrow its first flash.
  The faces and the warnings each have a line above them that counts them, as in "4 faces, 2 strong
  ghosts". What doesn't fit scrolls, by mouse, finger or keys.
- **Set up.** Give the studio its *Frame width*, and print the *Shoot sheet*. It has the marks to
  tape on the floor, and all that the crew needs to place the sitters, flashes and lamps.
- **Shoot.** *Call the shoot* speaks the count from a nearly black screen. The Count tab prints it.
  The phone is kept awake while that screen is up, and again each time that you come back to it.

The plan is kept in the browser as it's edited. *Save* writes it, or the photograph, to a file.
Below its examples, *Start from* lists the last five plans that it or *Open* replaced.

## Distances, marks and the shoot sheet

- *Frame width* is how wide the picture is where the sitters stand, from 150 to 600 cm in tens. It's
  270 unless a plan says otherwise, and changes neither the photograph nor the count.
- Distances go from the frame's middle, as the camera sees it. Heights go up from the floor, 522
  pixels down the frame, and are never below 0. Lengths are to the nearest centimeter, halves up. The
  Place, Height, Aim and Width sliders read this way, even out of the frame.
- Marks are for the places where a sitter shows, and either starts or is sent before Close. Going
  from the left, a place under 16 pixels from the latest mark shares it, even if the next mark is
  nearer, and any other gets a new one. They're lettered A to Z, then AA, AB and so on. The room's
  view shows those in the frame, and the photograph never does.
- A call to a place where a sitter will show gives its mark in place of the side, unless they're
  showing on that mark already.
- So whenever a sitter holds a pose that shows before Close, the last mark that they were given is on
  the floor plan, under 16 pixels from their place, and they have the planned pose and facing.
- The sheet has the settings and the finished photograph, the warnings, a floor plan, where each
  sitter starts, the flashes, each lamp's lit stretches with a drawing of each, and the calls. A part
  with nothing in it is left out. All of it is of the plan as it is now, wherever the playhead is.
- Flashes are numbered in order of time, and at one moment in the order added. A lost one keeps its
  number. A lamp's stretch ends at Close at the latest, and is left out if it begins then or later.
- A stretch's drawing has a ring at its start and an arrow at its end. Where the path comes back to
  its start, the arrow is kept clear of the ring.

## A new path

- A spiral, a ring, a halo or a path by hand replaces only the time from the playhead to its own end.
- If a trail runs up to the playhead or across it, the lamp goes off there, and the path begins a
  second later.
- If the lamp was on a trail at the path's end, the trail goes on from that moment. The path ends
  0.05 s early, so that the lamp gets back in the dark.
- A cut trail gets a point where the lamp was then. Its other points stay, though the curve beside a
  cut may shift.
- A lamp that's merely left on after its last point isn't on a trail, and goes off at that point.

## The photograph during play

- While you play with *So far*, the photograph and its faces are of this plan, and of no later moment
  than the playhead's. It's black until one is ready. With *Mark ghosts* off and nothing changed, it
  never gets darker.
- Whenever the photograph is another plan's, or over a second behind, the page says "Developing…"
  after half a second, playing or not. The playhead and the count keep time.

## When the count loses time

- If the page is held up, and finds a call more than 2 s overdue, the shoot gives none of the overdue
  ones. It stops, and says and shows "Stop. The count lost time. Close the shutter." *Start again*
  then gives a whole shoot. A delay of 2 s or less, or a slow voice, doesn't stop it.
- Ordinary play with the count aloud skips the calls that are more than 2 s overdue, and gives the rest.
  A second's number that's so late is never said, and never stops a shoot.

## A flash at Close

- Each flash has a switch, *Fire at Close*, which is off for a new flash and in an older plan.
- With it on, the flash is at Close on the timeline, in the count and on the sheet, whatever is done
  to the shutter. It can't be moved in time by itself. It goes back to its own time when the switch is
  turned off, and until then nothing is left there.
- It catches the sitters as they are at the very end of the exposure, and its light is the last that
  the photograph gets. No light gets past a cover, so it's lost if the lens is covered to the end.
- The count's last call is "Flash! Close.", with one "Flash!" for each such flash. The sheet gives
  its time as "at Close", and numbers it after the flashes before Close and ahead of the rest. Several
  go in the order added.
- A plan with no such flash has the photograph and the count that it always had.

## The rules

These are proved of the film, for every plan and every pixel. They're stated in
[promises.stet](site/src/picture/promises.stet), and the last in [film.stet](site/src/picture/film.stet).

1. The film starts black, and no light is added while the shutter is closed or the lens is covered.
2. Light is never taken away: a later moment has at least as much as an earlier one, and with
   *Mark ghosts* off, no pixel of its photograph is darker.
3. A lamp adds nothing while it's off. While it's behind, it adds nothing to a pixel that a sitter
   fills, whether they're still or on the move.
4. While a sitter fills a pixel, none of the light that it gains counts as the cloth's.
5. Each flash adds its light exactly once if it has fired with the lens open, and otherwise not at
   all, wherever it comes in the plan's list.
6. The film at a moment is the same, however the playhead got there.

**Also proved:**

- **The photograph.** The saved one, and the preview with *Mark ghosts* off, are made from that film,
  with the plan's own cloth.
- **Sitters.** A sitter leaves for each pose on time, and reaches it on time. Each sitter has a name,
  and no two are alike, even in other capitals.
- **Lamps.** A lamp is off, behind or in front as its points say. Its stretches are just the times
  before Close when it's lit, in order, with none broken in two.
- **A new path.** Before the playhead and after the path's end, a lamp's trails are lit at the same
  times and in the same way as before. The path ends no later than its own length and a second after
  the playhead.
- **Marks.** Whenever a sitter holds a pose that shows before Close, there's a mark on their place or
  under 16 pixels to its left. Marks are at least 16 pixels apart. Each is at a place where a sitter
  shows, and either starts or is sent before Close.
- **Starts.** A sitter's start has the preview's first pose and facing, and that place's mark if they
  show there.
- **Calls.** A call to a place where the sitter will show never tells them to leave. It gives the mark
  first, unless they're showing on that mark already, and it gives the pose and the facing, each unless
  they're showing with it already. No other call to set off begins with a mark.
- **Frame width.** It changes neither the film's light nor the count.
- **A flash at Close.** It adds its light in the exposure's last twentieth of a second, with the
  sitters as they are then, unless a cover is on. It adds none earlier, and the film gains nothing
  later. Trying to move it changes nothing, and when anything else is moved in time, it keeps its
  switch and the time that it would go back to.
- **Its call and its row.** The count's last line is at Close, with one "Flash!" for each such flash.
  The sheet's list has as many rows as there are flashes. Such a flash's row says "at Close", and
  comes after the ordinary flashes before Close and ahead of the rest.
- **Replaced plans.** A plan that's put on the list is at its top, and there only once. The list has
  at most five, and the four that were newest stay on it. The oldest may go, even if it's the one that
  you chose.

**Where the proofs stop.** They're about what the page works out. That it draws, speaks, prints and
saves those answers is only tested.

- The screen can be behind the film. When paused or on *Finished*, the page goes on showing its last
  photograph while a film develops, and that may be of another moment or another plan. It's only
  tested that play with *So far* shows no such photograph and never darkens, and when the page says
  "Developing…".
- The rules say when light is added, and not how much. It's only tested that a flash, a lamp or the
  room gives any light at all, how bright and what color it is, and where it falls.
- A sitter *fills* a pixel that's at least half a pixel inside one of the shapes that they're drawn
  with. It's only tested which pixels those are, and that they make a whole body in the right place
  and pose. At a sitter's very edge, part of a lamp shows through.
- It's only tested that a new path is traced at all, just when it begins and ends, that the lamp is
  dark on its way there and back, and where the points of the trails round it are.
- A sitter's call is proved one call at a time. It's only tested which letter means which mark, which
  words mean which pose or facing, and that the count makes the call for each move, by the right name.
  So it's tested, and not proved, that a sitter who follows the sheet and the count has the right mark,
  pose and facing whenever they hold a pose that shows.
- In the sheet's list of flashes, each row's number, power, aim and width are only tested, as are an
  ordinary flash's time and whether a flash is marked as lost.
- For flashes at Close, it's only tested that several go in the order added, that they're called
  nowhere else, and that a plan with none has the photograph and the count that it always had.
- It's only tested that *Start from* and *Open* put the old plan on the list, or say that the browser
  refused.

**Also only tested:** the room's view; finding the faces and their ghosts, with the 8%, 5% and 15%
below; the warnings; the counts above those two lists; the centimeters; the shapes of the paths; the
sheet's fit on a phone and at A4's width; all of the page's controls, dragging and Undo; holding a
wake lock during the shoot; stopping it when it loses time; and the rest of the count. On generated
plans, a crew that follows the count's words catches the preview's flashes and lights its lamps, and
sitters set off and hold at its moments, going the right way. Between two calls at one moment, the
crew's film sees no lamp or walk that the preview's doesn't. One saved plan's photograph is compared
with a digest, so that it can't change unnoticed.

**Checked as it runs:** a plan that's read from storage or a file has its numbers in range and its
keys in order. Painting the sitters and placing the lamps are proved never to panic, but elsewhere
an index or a sum may be guarded, and the rules say nothing about a call that panics.

**Neither:** how the voice sounds and whether it keeps up, since the tests hear a fake one, and
whether a real phone grants the wake lock that keeps it awake. A device that goes right to sleep may
stop the page's clock too, and the shoot then can't tell that it lost time. Where the sheet breaks
between pages was only looked at, in Chromium's A4 PDFs.

## Choices that the brief left open

- An exposure lasts up to a minute, in twentieths of a second. The shutter opens once.
- A flash at the moment that the shutter opens or a cover comes off is caught. An ordinary one at
  the moment that it closes or a cover goes on is lost. Adding a flash or a path past the end keeps
  the shutter open for it, up to the minute. An ordinary flash at 60 s is lost, and a path is cut
  short there.
- A flash at Close shares the exposure's last twentieth of a second, so rule 1 needs no exception. The
  photograph has it once it has all its other light, which is with the playhead 0.05 s before Close.
  The room shows it at Close. A cover that goes on at Close doesn't lose it, and one that comes off
  at Close does, since neither is called. A lost one is still called, numbered and warned of.
- Flashes that share Close with such a flash go one below another on the timeline, so that each can
  be picked. The playhead follows a flash when its switch is turned.
- A lamp that's lit and held still between two points is on a trail. Where a lamp goes while it's off
  doesn't bend its trail.
- Scrubbing back shows the film as it was then. Changing the plan develops a fresh one, which is
  slowest when sitters move with the lens open, and can then take many seconds. During play with
  *So far*, any change to the plan gives a moment of black, as does turning *Mark ghosts* off.
- The room is flat. A lamp is in front of all the sitters or behind them all, a later sitter stands
  in front of an earlier one, nothing casts a shadow, and whoever carries a lamp isn't seen.
- A hidden lamp still glows round a sitter's edge, as a real one does, for up to 56 pixels. Only the
  sitter is free of its trail.
- Brightness is relative, so the page doesn't replace a light meter.
- A face is listed once its middle has had 8% of a full exposure, in the frame and with nobody in
  front of it. Colored light counts as the average of its red, green and blue. All that it gets under
  16 pixels from where it is in one of that sitter's poses adds up. Anywhere else the 8% has to fall in
  one pixel, so a slow walk isn't a row of faces, and a dim blur far from any pose may not be listed.
- One sitter's places that are under 16 pixels apart are listed as one face, at the brightest.
- A face's figure is the share of each pixel's light that came off the cloth, averaged over the face,
  to the nearest percent. It has a faint ghost from 5%, and a strong one from 15%.
- The faces and the warnings are counted even when they all fit. Each list has room for three lines, or
  two if its count wraps, so the timeline stays put.
- The list of replaced plans has the newest first, by title or as "Untitled". It outlasts a reload, and
  all tabs share it. An untouched example isn't kept, nor is a plan that its exact copy replaces. A
  plan that's already listed, alike in every setting, moves to the top, and choosing one doesn't take
  it off, though the oldest can drop off even when it's the one chosen. If the browser won't keep a
  plan, the page says so until that's dismissed, and Undo has it.
- An example that was saved when its moves took 2 s counts as a plan of your own, and is kept.
- The count is in English. If the voice is slow, it drops numbers and never a call. Calls at one
  moment go in this order: covering, holding or changing a lit lamp, uncovering and opening, flashes,
  and then setting off or lighting a lamp. A flash that comes late in a long call gets no warning.
- A sitter is called by name, and a second Awa is "Awa 2". A call to set off gives the mark or the
  side, the pose and the facing, in that order, each only if it changes. In a call, left and right are
  the sitter's own, so facing Left is "face your right".
- A sitter *shows* in a place if any pixel of them is in the frame, even behind someone else or with
  the lens covered. They're told just to leave if they're heading out and won't show in the new place.
  They aren't told their pose then, even if a flash catches them on the way. Going from a place where
  they don't show to one where they do, they're told both pose and facing.
- A new flash is aimed at the first sitter, wherever she is, even out of the frame.
- A new pose or lamp's point can change the move or the curve that it interrupts.
- A new pose takes 3 s to reach, as the examples' do. A saved plan keeps its times, and gets a
  warning if they're too short for its calls.
- A file whose frame width isn't in tens is refused, like one that's out of range.
- On the floor plan, each label has a row of its own, above the line for the left half and below it
  for the right. With 48 marks or more they're printed smaller, to stay on one page.
- On the sheet, "out of frame, left" is the camera's left, and the calls begin at 0 s, as the Count
  tab's do. A lamp with no stretch is still listed. A stretch includes any time for which the lamp is
  lit before Open or under a cover, and one in which it's held still has no arrow.
- If a path ends within 44 pixels of its start, its arrow is where it last came that near. If it never
  goes that far, the arrow is just outside the ring, pointing the way that the lamp last went.

## The code

In site/src, `plan/` has the plan, its edits, its marks and its count, and `picture/` turns a plan into
light, as Wasm in workers. The marks and the count ask `picture/` whether a sitter shows. Neither has
vars or views. `state/` has the page's vars and gestures, and `views/` draws them.

The page uses Stet's look, icons, data table, undo, dialog, menus, tabs, toasts, tooltips,
shortcuts and uploads' file button. It leaves these parts:

- `range_slider` and `sortable`, since a cover is also dragged whole and shares its lane, and the
  timeline's items have times and not an order.
- `zoomable` and `panes`, since the pictures are 720 by 540 pixels with no more detail to zoom in
  on, and are easiest to compare at one size.
