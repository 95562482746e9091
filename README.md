# Long Exposure Portrait Planner

This web page plans a portrait that's made in one long exposure, such as a sitter who appears twice
against a patterned cloth, circled by a ribbon of light. You put flashes, covers, poses and moving
lamps on a timeline. One view shows the room now, and the other shows all the light that the film
has gathered. The page finds where the cloth ghosts through a face, prints a sheet for the crew, and
speaks the count for the shoot.

## Running it

The page has no server. It's written in Stet, whose pages are experimental, and has only been tried
in Chromium.

    stet run --watch    # serves it, and prints the address
    stet prove          # proves the rules
    stet test           # runs the tests, for which it needs Chromium
    stet release        # writes the site to site/dist, for any static host

### An example

1. Run `stet run --watch`, and open the address that it prints. A first visit shows "Awa, twice
   over", which is also under *Start from*.
2. Press *Finished*, so that the photograph shows the whole exposure while you edit. The list under
   it ends with "Awa, hands on hips: faint ghost, 10% cloth". Turn on *Mark ghosts* to see where.
3. The first flash lights the cloth where Awa will later stand. Pick that flash, at 2 s on the
   timeline, and slide its *Width* from 240 cm down to 150 cm. Her face is now "clear, 2% cloth".
4. Press *Shoot sheet*. Its floor plan says to tape mark A 62 cm left of the middle, and mark B 62
   cm right. Press *Back to the plan*.
5. Press *Call the shoot*. From a nearly black screen, the page says "Places, please.", "Ready.",
   "0", "Open.", "Flash!" and so on. At 12 s it says "Cover. Awa, mark B, hands on hips, face your
   right." It says "Close." at 23 s, and shows "That's the photograph."

To watch a plan, press *Play* or drag along the ruler. To change it, drag anything on the timeline
or in the room, or pick it to see its settings. Each **+** adds a cover, a flash, a pose or a lamp's
point at the playhead. To paint with light, pick a lamp, and trace a spiral, a ring, a halo or a
path by hand.

## What is proved, and what is only tested

The six rules that must always hold are proved for every plan and every pixel. So is each later rule
that begins with **Proved**. The other rules are only tested, as are the example above, the room's
view, and all of the controls, dragging and Undo. The proofs stop in these places:

- They're about what the page works out. That it draws, speaks, prints and saves those answers is
  only tested.
- They say when light is added, and not how much. It's only tested that a flash, a lamp or the room
  gives any light at all, how bright and what color it is, and where it falls. One saved plan's
  photograph is compared with a digest, so that it can't change unnoticed.
- It's only tested which pixels a sitter fills, and that they make a whole body in the right place
  and pose.
- A sitter's call is proved one call at a time. It's only tested which letter means which mark,
  which words mean which pose or facing, and that the count makes each call by the right name. For
  that, a model of the crew follows the count on generated plans, and is compared with the preview.
- They say nothing about a call that panics. Painting the sitters and placing the lamps are proved
  never to, but elsewhere an index or a sum may be checked as the page runs.

Some things are neither proved nor tested. The tests hear a fake voice, so they can't tell how a
real one sounds or whether it keeps up, nor whether a real phone agrees to stay awake. Where the
sheet breaks between pages was only looked at, in Chromium's A4 PDFs.

## Rules that must always hold

The first five are stated in [promises.stet](site/src/picture/promises.stet), and the last in
[film.stet](site/src/picture/film.stet). A sitter *fills* a pixel that's at least half a pixel
inside one of the shapes that they're drawn with.

1. The film starts black, and no light is added while the shutter is closed or the lens is covered.
2. Light is never taken away: a later moment has at least as much as an earlier one, and with *Mark
   ghosts* off, no pixel of its photograph is darker.
3. A lamp adds nothing while it's off. While it's behind, it adds nothing to a pixel that a sitter
   fills, whether they're still or on the move.
4. While a sitter fills a pixel, none of the light that it gains counts as the cloth's.
5. Each flash adds its light exactly once if it has fired with the lens open, and otherwise not at
   all, wherever it comes in the plan's list.
6. The film at a moment is the same, however the playhead got there.

## Other rules and limits

### The exposure and the room

- An exposure lasts up to a minute, in steps of 0.05 s, and the shutter opens once. It stays open
  for a flash or a path that's added past its end, up to the minute. A path is cut short there.
- The room is flat. A lamp is in front of all the sitters or behind them all, a later sitter stands
  in front of an earlier one, nothing casts a shadow, and whoever carries a lamp isn't seen.
- Brightness is relative, so the page doesn't replace a light meter.

### Flashes

- A flash at the moment that the shutter opens or a cover comes off is caught. An ordinary one at
  the moment that the shutter closes or a cover goes on is lost, and so is one at 60 s. A lost flash
  gets a warning, and keeps its number.
- Flashes are numbered in order of time, and at one moment in the order added.
- A new flash is aimed at the first sitter, even one who's out of the frame.

### A flash at Close

Turn on a flash's *Fire at Close* for a sharp figure with her blur behind her. The switch is off for
a new flash, and in a plan that doesn't mention it.

- **Proved:** It adds its light in the exposure's last 0.05 s, with the sitters as they are then. It
  adds none earlier, and the film gains nothing later. It's lost just when the lens is covered to
  the end, so a cover that comes off at Close loses it, and one that goes on at Close doesn't.
- **Proved:** Trying to move it in time changes nothing. When anything else is moved in time, it
  keeps its switch and its own time.
- **Proved:** The count's last line is at Close, with one "Flash!" for each such flash, lost or not,
  as in "Flash! Close." On the sheet, its row says "at Close", and comes after the ordinary flashes
  before Close and ahead of the rest.
- The timeline and the room show it at Close, whatever is done to the shutter, though the photograph
  has it with the playhead 0.05 s earlier. Flashes that share Close with it go one below another, so
  that each can be picked.
- Nothing is shown or called at its own time, until the switch is turned off and it goes back there.
  The playhead follows it when the switch is turned.

### Sitters

- **Proved:** A sitter leaves for each pose on time, and reaches it on time.
- **Proved:** Each sitter has a name, and no two are alike, even in other capitals.
- A second Awa is "Awa 2". A new pose takes 3 s to reach, and can change the move that it
  interrupts.
- A sitter *shows* in a place if any pixel of them is in the frame, even behind someone else or with
  the lens covered.

### Lamps and their paths

A lamp is on a *trail* while it's lit between two points, even if it's held still. One that's merely
left on after its last point isn't. A *stretch* is a time for which it's lit without a break.

- **Proved:** A lamp is off, behind or in front as its points say. Its stretches are just the times
  before Close when it's lit, in order, even those before Open or under a cover.
- **Proved:** Before the playhead and after a new path's end, the lamp's trails are lit at the same
  times and in the same way as before. The path ends no later than its own length and a second after
  the playhead.
- If a trail runs up to the playhead or across it, the lamp goes off there, and the new path begins
  a second later. A lamp that was merely left on goes off at its last point.
- If the lamp was on a trail at the path's end, the trail goes on from that moment. The path ends
  0.05 s early, so that the lamp gets back in the dark.
- A cut trail gets a point where the lamp was then, and keeps its other points. Any new point can
  shift the curve beside it, but where a lamp goes while it's off doesn't bend its trail.
- A spiral, a ring or a halo circles the first sitter whose head is in the frame.
- A hidden lamp shows in part through a sitter's very edge, and glows round it for up to 56 pixels.

### The photograph on the screen

- **Proved:** The saved photograph, and the preview with *Mark ghosts* off, are made from the film
  of the six rules, with the plan's own cloth.
- Changing the plan develops a fresh film, which can take many seconds if sitters move with the lens
  open. When paused or on *Finished*, the page shows its last photograph meanwhile, and that may be
  of another moment or another plan.
- During play with *So far*, the photograph and its faces are of this plan, and of no later moment
  than the playhead's. It's black until one is ready. Changing the plan or turning *Mark ghosts* off
  gives a moment of black, and otherwise an unmarked photograph never gets darker.
- Whenever the photograph is another plan's, or over a second behind, the page says "Developing…"
  after half a second. The playhead and the count keep time.

### Faces and ghosts

- A face is listed once its middle has had 8% of a full exposure, in the frame and with nobody in
  front of it. Colored light counts as the average of its red, green and blue.
- All the light that it gets under 16 pixels from where it is in one of that sitter's poses adds up.
  Anywhere else the 8% has to fall in one pixel, so a slow walk isn't a row of faces, and a dim blur
  may not be listed. One sitter's faces that are under 16 pixels apart are listed as one, at the
  brightest.
- A face's figure is the share of each pixel's light that came off the cloth, averaged over the
  face, to the nearest percent. It has a faint ghost from 5%, and a strong one from 15%.
- The faces and the warnings are each counted above their list, as in "4 faces, 2 strong ghosts",
  even when they all fit. A list has room for three lines, or two if its count wraps, so the
  timeline stays put. The rest scrolls by mouse, finger or keys.

### Distances and marks

A *mark* is a lettered piece of tape on the floor. *Frame width* is how wide the picture is where
the sitters stand. It goes from 150 to 600 cm in tens, and is 270 unless a plan says otherwise.

- **Proved:** The frame's width changes neither the film's light nor the count.
- **Proved:** Whenever a sitter holds a pose that shows before Close, there's a mark on their place
  or under 16 pixels to its left, and that's their mark even if the next is nearer. Marks are at
  least 16 pixels apart. Each is at a place where a sitter shows, and either starts or is sent
  before Close.
- Marks are lettered from the left, A to Z and then AA, AB and so on. The room's view shows those in
  the frame, and the photograph never does.
- Distances go from the frame's middle, as the camera sees it. Heights go up from the floor, which
  is 522 pixels down the frame, and are never below 0. Lengths are to the nearest centimeter, halves
  up. The Place, Height, Aim and Width sliders read this way, even out of the frame.

### The count

The count is in English, and the Count tab prints its calls from 0 s on. In a call, left and right
are the sitter's own, so facing Left is "face your right".

- **Proved:** A call to a place where the sitter will show never tells them to leave. It gives the
  mark first, unless they're showing on that mark already, and it gives the pose and the facing,
  each unless they're showing with it already. No other call to set off begins with a mark.
- A call to set off has the sitter's name, the mark or else the side, the pose and the facing, in
  that order. It leaves out what doesn't change, unless they're coming into the picture.
- A sitter who's heading out and won't show in the new place is told just to leave, even if a flash
  catches them on the way.
- A sitter who follows the sheet and the count has the right mark, pose and facing whenever they
  hold a pose that shows before Close.
- Calls at one moment go in this order: covering, holding or changing a lit lamp, uncovering and
  opening, flashes, and then setting off or lighting a lamp. No cover is called at Close.
- There's a warning if a call comes too soon after another, but none for a flash that comes late in
  a long call.

### The shoot

- The phone is kept awake while the shoot's screen is up, and again each time that you come back to
  it.
- If the voice is slow, it drops the seconds' numbers and never a call.
- No call or number is handed to the voice more than 2 s late. If the page is held up and finds a
  call that late, ordinary play with the count aloud skips it and gives the rest. A shoot gives none
  of the overdue calls. It stops, and says and shows "Stop. The count lost time. Close the shutter."
  *Start again* then gives a whole shoot.
- A shorter delay, a late number or a slow voice doesn't stop a shoot. A device that goes right to
  sleep may stop the page's clock too, and the shoot then can't tell that it lost time.

### The shoot sheet

- The sheet has the settings and the finished photograph, the warnings, a floor plan, where each
  sitter starts, the flashes, each lamp's stretches with a drawing of each, and the Count tab's
  calls. A part with nothing in it is left out, but a lamp with no stretch is still listed. All of
  it is of the plan as it is now, wherever the playhead is, and it fits a phone and A4's width.
- **Proved:** A sitter's start has the preview's first pose and facing, and that place's mark if
  they show there. The list of flashes has as many rows as there are flashes.
- In "out of frame, left", the side is the camera's.
- On the floor plan, each label has a row of its own, above the line for the left half and below it
  for the right. With 48 marks or more they're printed smaller, to stay on one page.
- A stretch is drawn over the sitters as they are when it begins. It has a ring at its start and,
  unless the lamp is held still, an arrow at its end. If it ends within 44 pixels of its start, the
  arrow is where it last came that near. If it never goes that far, the arrow is just outside the
  ring, pointing the way that the lamp last went.

### Keeping plans

- The plan is kept in the browser as it's edited. *Save* writes it, or the finished photograph, to a
  file that's named for its title. With a blank title, the file is "Long exposure" and the plan is
  "Untitled".
- A plan is checked each time that it's read from storage or a file. It's refused if a number is out
  of range, its keyframes are out of order, or its frame width isn't in tens.
- Below its examples, *Start from* lists the plans that it or *Open* replaced, newest first. The
  list outlasts a reload, and all tabs share it. If the browser won't keep a plan, the page says so
  until that's dismissed, and Undo brings the plan back.
- A plan isn't listed if its exact copy replaces it, or if it's alike in every setting to one of
  today's examples.
- **Proved:** A plan that's put on the list is at its top, and there only once. The list has at most
  five, and the four that were newest stay on it.
- Choosing a plan doesn't take it off the list, though the oldest can drop off even when it's the
  one chosen.

## The code

In site/src, `plan/` has the plan, its edits, its marks and its count, and `picture/` turns a plan
into light, as Wasm in workers. The marks and the count ask `picture/` whether a sitter shows.
Neither folder has vars or views. `state/` has the page's vars and gestures, and `views/` draws
them. A shoot runs from start to end in `state/shoot.stet`. A sitter's place, pose and facing are a
`Placement`, which a saved plan has under the key "mark".

A module's tests are beside it, and the page's are at the top of site/src, with a file for each
subject. They open the page with `helpers.tests`, and build sitters with `plan/builders.tests`. The
models of the crew are in `plan/crew.tests` and `plan/crew_sitters.tests`.

The page uses Stet's look, icons, data table, undo, dialog, menus, tabs, toasts, tooltips, shortcuts
and uploads' file button. It leaves these parts:

- It doesn't use `range_slider` or `sortable`, since a cover is also dragged whole and shares its
  lane, and the timeline's items have times and not an order.
- It doesn't use `zoomable` or `panes`, since the pictures are 720 by 540 pixels with no more detail
  to zoom in on, and are easiest to compare at one size.
