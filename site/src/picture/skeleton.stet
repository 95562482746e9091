// Where a sitter's joints are in each pose, and on the way between two.
import ../plan/frame { Point, ease, floor_level }
import ../plan/sitter { Placement, Pose, Stance }

// An arm's elbow and hand, or a leg's knee and foot.
pub data Limb { joint: Point, end: Point }

// Left and right are as the camera sees them.
pub data Skeleton {
  head: Point,
  neck: Point,
  hips: Point,
  left_arm: Limb,
  right_arm: Limb,
  left_leg: Limb,
  right_leg: Limb,
  // The face is turned from -1, for left, to 1.
  turn: F64 = 0.0,
}

fn limb(joint_x: F64, joint_y: F64, end_x: F64, end_y: F64) -> Limb {
  Limb { joint: Point(joint_x, joint_y), end: Point(end_x, end_y) }
}

// Poses face right, and are measured from the floor under the sitter.
const upright = Skeleton {
  head: Point(0.0, -398.0),
  neck: Point(0.0, -342.0),
  hips: Point(0.0, -205.0),
  left_arm: limb(-64.0, -255.0, -62.0, -184.0),
  right_arm: limb(64.0, -255.0, 62.0, -184.0),
  left_leg: limb(-25.0, -110.0, -27.0, -10.0),
  right_leg: limb(25.0, -110.0, 27.0, -10.0),
}

const sitting = Skeleton {
  head: Point(0.0, -328.0),
  neck: Point(0.0, -272.0),
  hips: Point(0.0, -140.0),
  left_arm: limb(-72.0, -190.0, -40.0, -132.0),
  right_arm: limb(72.0, -190.0, 40.0, -132.0),
  left_leg: limb(-52.0, -112.0, -42.0, -10.0),
  right_leg: limb(52.0, -112.0, 42.0, -10.0),
}

fn skeleton_for(pose: Pose) -> Skeleton {
  match pose {
    :seated => sitting
    :thinking => Skeleton {
      ..sitting,
      head: Point(17.0, -318.0),
      neck: Point(8.0, -264.0),
      left_arm: limb(-66.0, -184.0, -8.0, -140.0),
      right_arm: limb(68.0, -178.0, 36.0, -268.0),
    }
    :standing => upright
    :proud => Skeleton {
      ..upright,
      hips: Point(-5.0, -205.0),
      left_arm: limb(-98.0, -268.0, -48.0, -220.0),
      right_arm: limb(96.0, -268.0, 42.0, -220.0),
    }
    :offering => Skeleton {
      ..upright,
      head: Point(8.0, -397.0),
      left_arm: limb(-68.0, -256.0, -10.0, -276.0),
      right_arm: limb(92.0, -268.0, 164.0, -270.0),
    }
    :rejoicing => Skeleton {
      ..upright,
      left_arm: limb(-102.0, -368.0, -128.0, -442.0),
      right_arm: limb(102.0, -368.0, 128.0, -442.0),
    }
    :dancing => Skeleton {
      head: Point(28.0, -376.0),
      neck: Point(16.0, -322.0),
      hips: Point(-16.0, -192.0),
      left_arm: limb(-92.0, -272.0, -128.0, -212.0),
      right_arm: limb(116.0, -272.0, 146.0, -340.0),
      left_leg: limb(-22.0, -100.0, -74.0, -14.0),
      right_leg: limb(56.0, -116.0, 40.0, -10.0),
    }
  }
}

fn Limb.combine(self, other: Limb, join: fn(Point, Point) -> Point) -> Limb {
  Limb { joint: join(@joint, other.joint), end: join(@end, other.end) }
}

// Makes each joint from the same joint of two skeletons.
fn Skeleton.combine(self, other: Skeleton, turn: F64, join: fn(Point, Point) -> Point) -> Skeleton {
  Skeleton {
    head: join(@head, other.head),
    neck: join(@neck, other.neck),
    hips: join(@hips, other.hips),
    left_arm: @left_arm.combine(other.left_arm, join),
    right_arm: @right_arm.combine(other.right_arm, join),
    left_leg: @left_leg.combine(other.left_leg, join),
    right_leg: @right_leg.combine(other.right_leg, join),
    turn,
  }
}

fn Skeleton.with_sides_swapped(self) -> Skeleton {
  Skeleton {
    ..self,
    left_arm: @right_arm,
    right_arm: @left_arm,
    left_leg: @right_leg,
    right_leg: @left_leg,
  }
}

fn skeleton_in(placement: Placement) -> Skeleton {
  pose = skeleton_for(placement.pose)
  (sided, turn, mirror) = match placement.facing {
    :left => (pose.with_sides_swapped(), -1.0, -1.0)
    :camera => (pose, 0.0, 1.0)
    :right => (pose, 1.0, 1.0)
  }

  sided.combine(
    sided,
    turn,
    (joint, _) => Point(F64(placement.x) + mirror * joint.x, floor_level + joint.y),
  )
}

pub fn skeleton_of(stance: Stance) -> Skeleton {
  (from, to) = (skeleton_in(stance.from), skeleton_in(stance.to))
  part = ease(F64(stance.percent) / 100.0)
  from.combine(to, from.turn + (to.turn - from.turn) * part, (a, b) => a.toward(b, part))
}

// A side is -1 for the left, and 1 for the right.
pub const sides = [-1.0, 1.0]

pub fn Skeleton.arm(self, side: F64) -> Limb {
  if side < 0.0 { @left_arm } else { @right_arm }
}

pub fn Skeleton.leg(self, side: F64) -> Limb {
  if side < 0.0 { @left_leg } else { @right_leg }
}

pub fn Skeleton.shoulder(self, side: F64) -> Point { @neck + Point(side * 41.0, 20.0) }
pub fn Skeleton.is_sitting(self) -> Bool { @hips.y > floor_level + sitting.hips.y - 4.0 }

test "facing left mirrors a pose about its place" {
  placement = Placement { x: 300, pose: :offering, facing: :right }
  expect skeleton_in(placement).right_arm.end == Point(464.0, 252.0)
  expect skeleton_in(Placement { ..placement, facing: :left }).left_arm.end == Point(136.0, 252.0)
}

test "halfway through a move, the head is halfway there" {
  (from, to) = (Placement { x: 100, pose: :seated }, Placement { x: 300, pose: :standing })
  stance = Stance { outfit: :suit, dye: :sky, from, to, percent: 50 }
  expect skeleton_of(stance).head == Point(200.0, 159.0)
}
