// Dresses a skeleton. Shapes are listed from the back to the front.
import ../plan/frame { Point }
import ../plan/sitter { Stance }
import ./head { black, face, gold, hat, head_wrap, ivory, skin }
import ./shapes { Shape, line, oval, panel, rod }
import ./skeleton { Limb, Skeleton, sides, skeleton_of }
import ./surface { Color }

const wood = Color(0x6e4526)

pub fn shapes_of(stance: Stance) -> List<Shape> {
  body = skeleton_of(stance)
  dye = Color(stance.dye.rgb) * 0.8
  match stance.outfit {
    :boubou =>
      stool(body) + boubou(body, dye) + face(body) + head_wrap(body, dye) + bare_arms(body, dye)
    :suit => stool(body) + suit(body, dye) + face(body) + hat(body, dye) + sleeved_arms(body, dye)
  }
}

fn stool(body: Skeleton) -> List<Shape> {
  if not body.is_sitting() { return [] }

  seat = body.hips + Point(0.0, 30.0)
  legs = sides.map(
    side => line(seat + Point(side * 52.0, 0.0), seat + Point(side * 72.0, 96.0), 5.0, wood)
  )
  legs + [oval(seat, 70.0, 10.0, wood)]
}

fn neck(body: Skeleton) -> Shape {
  rod(body.head, body.neck, 13.0, 14.0, skin * 0.7).rounded(8.0)
}

fn boubou(body: Skeleton, dye: Color) -> List<Shape> {
  (left, right) = (body.left_leg, body.right_leg)
  wrapper = [left.joint, right.joint, right.end + Point(8.0, -20.0), left.end + Point(-8.0, -20.0)]
  gown = [
    body.shoulder(-1.0),
    body.neck + Point(0.0, 8.0),
    body.shoulder(1.0),
    body.right_arm.joint,
    right.joint + Point(42.0, 42.0),
    left.joint.toward(right.joint, 0.5) + Point(0.0, 54.0),
    left.joint + Point(-42.0, 42.0),
    body.left_arm.joint,
  ]
  feet = sides.map(
    side => oval(body.leg(side).end + Point(side * 4.0, 3.0), 18.0, 8.0, skin).rounded(7.0)
  )
  clothes = [
    panel(wrapper, 18.0, dye * 0.3).rounded(16.0),
    panel(gown, 16.0, dye).rounded(26.0).draped(body.head),
  ]
  feet + clothes + neckline(body, dye)
}

// An embroidered yoke, and a string of beads.
fn neckline(body: Skeleton, dye: Color) -> List<Shape> {
  (top, tip) = (body.neck + Point(0.0, 24.0), body.neck.toward(body.hips, 0.62))
  var shapes: List<Shape> = [
    rod(top, tip, 31.0, 5.0, ivory * 0.8),
    rod(top, tip, 27.5, 1.5, dye * 0.16),
    oval(body.neck + Point(0.0, 6.0), 22.0, 19.0, skin * 0.7),
    neck(body).rounded(0.0),
  ]
  for bead in -4..=4 {
    angle = F64(bead) * 0.34
    middle = body.neck + Point(22.0 * angle.sin(), 27.0 * angle.cos() - 2.0)
    shapes.push(oval(middle, 4.0, 4.0, gold).rounded(3.0))
  }

  shapes
}

fn bare_arms(body: Skeleton, dye: Color) -> List<Shape> {
  sides.flat_map(side => {
    arm = body.arm(side)
    [
      rod(body.shoulder(side), arm.joint, 16.0, 21.0, dye).rounded(14.0).draped(body.head),
      rod(arm.joint, arm.end, 12.0, 7.5, skin).rounded(9.0),
      band(arm, gold),
      hand(arm),
    ]
  })
}

fn suit(body: Skeleton, dye: Color) -> List<Shape> {
  button = body.neck.toward(body.hips, 0.62)
  jacket = [
    body.shoulder(-1.0),
    body.neck + Point(0.0, 8.0),
    body.shoulder(1.0),
    body.hips + Point(35.0, 8.0),
    body.hips + Point(-35.0, 8.0),
  ]
  sides.flat_map(side => trouser_leg(body, side, dye * 0.8)) + [
    panel(jacket, 13.0, dye).rounded(20.0),
    panel([body.neck + Point(-28.0, 4.0), body.neck + Point(28.0, 4.0), button], 3.0, dye * 0.45),
    neck(body),
    panel([body.neck + Point(-15.0, 0.0), body.neck + Point(15.0, 0.0), button], 1.0, ivory),
    rod(body.neck + Point(0.0, 4.0), body.neck.toward(button, 0.72), 3.5, 5.0, black),
    oval(button + Point(0.0, 12.0), 3.0, 3.0, black),
  ]
}

fn trouser_leg(body: Skeleton, side: F64, dye: Color) -> List<Shape> {
  leg = body.leg(side)
  [
    oval(leg.end + Point(side * 7.0, 2.0), 23.0, 10.0, wood * 0.5).rounded(8.0),
    rod(leg.joint, leg.end + Point(0.0, -18.0), 20.0, 17.0, dye).rounded(14.0),
    rod(body.hips + Point(side * 21.0, 4.0), leg.joint, 24.0, 20.0, dye).rounded(14.0),
  ]
}

fn sleeved_arms(body: Skeleton, dye: Color) -> List<Shape> {
  sides.flat_map(side => {
    arm = body.arm(side)
    [
      rod(body.shoulder(side), arm.joint, 17.0, 15.0, dye).rounded(12.0),
      rod(arm.joint, arm.joint.toward(arm.end, 0.78), 15.0, 11.5, dye).rounded(12.0),
      band(arm, ivory),
      hand(arm),
    ]
  })
}

fn pointing(arm: Limb) -> Point {
  (arm.end - arm.joint) * (1.0 / max((arm.end - arm.joint).length(), 1.0))
}

// A bangle or a cuff.
fn band(arm: Limb, color: Color) -> Shape {
  along = pointing(arm)
  (wrist, across) = (arm.end - along * 11.0, Point(-along.y, along.x) * 8.0)
  line(wrist - across, wrist + across, 2.8, color)
}

fn hand(arm: Limb) -> Shape {
  rod(arm.end, arm.end + pointing(arm) * 16.0, 10.0, 7.0, skin).rounded(8.0)
}
