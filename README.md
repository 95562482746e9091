# Long Exposure Portrait Planner

A web page for planning a portrait that's made in one long exposure: a sitter who appears twice
against a patterned cloth, circled by a ribbon of light. One view shows the room now, and the other
shows all the light that the film has gathered. It's written in Stet, whose pages are experimental,
and has only been tried in Chromium.

    stet run --watch    # serves it, and prints the address
    stet prove          # proves the rules
    stet test           # runs the tests, for which it needs Chromium
    stet release        # writes the site to site/dist, for any static host

## Using it

- **Watch.** Press Play, or drag along the ruler. *Finished* shows the whole exposure while you edit.
- **Plan.** Drag anything on the timeline, or pick it to see its settings. Each **+** adds a cover,
  a flash, a pose or a lamp's point at the playhead. Sitters and points can be dragged in the room.
- **Paint with light.** Pick a lamp, and trace a spiral, a ring or a halo, or draw a path by hand.
- **Look for ghosts.** Under the photograph, each face says how much of its light came off the
  cloth, and *Mark ghosts* shows where. To cure the first example's, narrow its first flash.
- **Shoot.** *Call the shoot* speaks the count from a nearly black screen. The Count tab prints it.

The plan is kept in the browser. *Save* writes it, or the photograph, to a file.

## The rules

These are proved for every plan and every pixel of the film, in
[promises.stet](site/src/picture/promises.stet) and [film.stet](site/src/picture/film.stet).

1. No light is added while the shutter is closed or the lens is covered.
2. Light is never taken away: a later moment has at least as much as an earlier one.
3. While a lamp is behind, it adds nothing to any pixel that a sitter fills at that moment.
   Painting the sitters, which decides what they fill, is only tested, as is reading a lamp's keys.
4. A flash adds its light exactly once if it has fired with the lens open, and otherwise not at all.
5. The film at a moment is the same, however the playhead got there.

The proofs take for granted that painting the sitters and placing the lamps don't panic. They don't
say how bright anything is.

**Only tested:** that flashes, lamps and the room give the light that they should; turning the film
into the screen's pixels, none of which gets darker; the room's view; finding the faces and their
ghosts; the count, including that a crew who follows it catches the flashes that the preview does;
the warnings; and all of the page's controls, dragging, Undo and saving.

**Neither:** how the voice sounds and whether it keeps up, since the tests hear a fake one, and
keeping a phone awake during the shoot.

## Choices that the brief left open

- An exposure lasts up to a minute, in twentieths of a second. The shutter opens once.
- A flash at the moment that the shutter opens or a cover comes off is caught. One at the moment
  that it closes or a cover goes on is lost. Adding a flash or a path past the end keeps the shutter
  open for it.
- Scrubbing back shows the film as it was then. Changing the plan develops a fresh one, which is
  slowest when sitters move with the lens open, and can then take many seconds.
- The room is flat. A lamp is in front of all the sitters or behind them all, a later sitter stands
  in front of an earlier one, nothing casts a shadow, and whoever carries a lamp isn't seen.
- Brightness is relative, so the page doesn't replace a light meter.
- A face is listed once it has had 8% of a full exposure in one place. It has a faint ghost if 5% of
  the light there came off the cloth, and a strong one from 15%.
- The count is in English. If the voice falls behind, it drops numbers and never a call.

## The code

In site/src, `plan/` has the plan, its edits and its count, and `picture/` turns a plan into light,
as Wasm in workers. Neither has vars or views. `state/` has the page's vars and gestures, and
`views/` draws them.

The page uses Stet's look, icons, data table, undo, dialog, menus, tabs, toasts, tooltips,
shortcuts and uploads' file button. It leaves these parts:

- `range_slider` and `sortable`, since a cover is also dragged whole and shares its lane, and the
  timeline's items have times and not an order.
- `zoomable` and `panes`, since the pictures are 720 by 540 pixels with no more detail to zoom in
  on, and are easiest to compare at one size.
