// Plans to start from. Times are in ticks, at twenty to the second.
import ./frame { Point }
import ./lamp { Fitting, Gel, Lamp }
import ./plan { Flash, Plan }
import ./ribbons { Ribbon, follow, ribbon_pace }
import ./sitter { Move, Placement, Sitter }
import ./ticks { Span, Tick }
import ./track { Track }

pub table Example | label: Str {
  twice_over      | "Awa, twice over"
  saturday_night  | "Saturday night"
  visitor         | "The visitor"
  empty           | "An empty studio"
}

pub fn Example.plan(self) -> Plan {
  plan = match self {
    :twice_over => twice_over()
    :saturday_night => saturday_night()
    :visitor => visitor()
    :empty => Plan { shutter: Span { from: 20, to: 200 } }
  }

  Plan { ..plan, title: @label }
}

fn twice_over() -> Plan {
  var moves = Track(0, Move(Placement { x: 195, pose: :thinking, facing: :right }))
  moves.set(300, Move(Placement { x: 525, pose: :proud, facing: :left }))
  Plan {
    cloth: :indigo,
    room_light: 1,
    shutter: Span { from: 20, to: 460 },
    covers: [Span { from: 240, to: 320 }],
    flashes: [Flash { at: 40, aim: 215, spread: 320 }, Flash { at: 340, aim: 545, spread: 250 }],
    sitters: [Sitter { name: "Awa", outfit: :boubou, dye: :hibiscus, moves }],
    lamps: [
      circling(:gold, :wand, :spiral, Point(195.0, 204.0), 60),
      circling(:teal, :wand, :ring, Point(525.0, 124.0), 360),
    ],
  }
}

fn saturday_night() -> Plan {
  var moves = Track(0, Move(Placement { x: 150, pose: :dancing, facing: :right }))
  moves.set(100, Move(Placement { x: 360, pose: :rejoicing }))
  moves.set(280, Move(Placement { x: 570, pose: :dancing, facing: :left }))
  Plan {
    cloth: :black,
    room_light: 3,
    shutter: Span { from: 20, to: 320 },
    flashes: [
      Flash { at: 40, aim: 140, spread: 170 },
      Flash { at: 120, aim: 360, spread: 170 },
      Flash { at: 300, aim: 580, spread: 170 },
    ],
    sitters: [Sitter { name: "Madou", outfit: :suit, dye: :white, moves }],
    lamps: [circling(:rose, :bulb, :halo, Point(360.0, 124.0), 140)],
  }
}

// Madou is there for only one of the two flashes, so the cloth shows through him.
fn visitor() -> Plan {
  staying = Track(0, Move(Placement { x: 240, pose: :seated }))
  var leaving = Track(0, Move(Placement { x: 490, pose: :offering, facing: :left }))
  leaving.set(220, Move(Placement { x: 920, pose: :standing, facing: :right }))
  Plan {
    cloth: :bogolan,
    shutter: Span { from: 20, to: 280 },
    covers: [Span { from: 160, to: 240 }],
    flashes: [Flash { at: 40, power: 55, spread: 600 }, Flash { at: 260, power: 45, spread: 600 }],
    sitters: [
      Sitter { name: "Madou", outfit: :suit, dye: :white, moves: leaving },
      Sitter { name: "Fanta", outfit: :boubou, dye: :emerald, moves: staying },
    ],
    lamps: [circling(:violet, :bulb, :halo, Point(482.0, 125.0), 60)],
  }
}

fn circling(gel: Gel, fitting: Fitting, ribbon: Ribbon, head: Point, from: Tick) -> Lamp {
  spots = ribbon.around(head)
  var lamp = Lamp { gel, fitting, path: Track(from, spots[0]) }
  _ = follow(edit lamp, spots, from, ribbon_pace)
  lamp
}
