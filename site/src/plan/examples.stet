// Plans to start from. Times are in ticks, at twenty to the second.
import ./plan { Flash, Plan }
import ./sitter { Mark, Move, Sitter }
import ./ticks { Span }
import ./track { Track }

pub fn twice_over() -> Plan {
  var moves = Track(0, Move { mark: Mark { x: 205, pose: :thinking, facing: :right } })
  moves.set(250, Move { mark: Mark { x: 520, pose: :proud, facing: :left }, travel: 50 })
  Plan {
    title: "Awa, twice over",
    room_light: 1,
    shutter: Span { from: 20, to: 400 },
    covers: [Span { from: 180, to: 280 }],
    flashes: [Flash { at: 40, aim: 215, spread: 290 }, Flash { at: 300, aim: 530, spread: 230 }],
    sitters: [Sitter { name: "Awa", outfit: :boubou, dye: :saffron, moves }],
  }
}
