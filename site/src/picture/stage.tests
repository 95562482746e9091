// The proofs say that a sitter's shapes are solid. These check that the shapes make a whole sitter.
import ../plan/frame { Point, width, wings }
import ../plan/sitter { Facing, Outfit, Placement, Pose }
import ./skeleton { Skeleton, sides, skeleton_of }
import ./surface { Patch }

const blue_cloth = Patch { blue: 4000 }

fn on_stage(stances: [Stance], cloth: Patch = blue_cloth) -> Surface {
  staged(List.filled(pixel_count, cloth), stances)
}

fn holding(outfit: Outfit, placement: Placement) -> Stance {
  Stance { outfit, dye: :white, from: placement, to: placement, percent: 0 }
}

fn patch_at(surface: Surface, point: Point) -> Patch {
  surface[point.y.round().to_int_clamped() * width + point.x.round().to_int_clamped()]
}

// In any outfit, a sitter is at least `radius` thick all round this line.
data Bone { name: Text, from: Point, to: Point, radius: F64 = 3.0 }

fn bones_of(body: Skeleton) -> List<Bone> {
  crown = body.head + Point(0.0, -50.0)
  trunk: List<Bone> = [
    Bone { name: "face", from: body.head, to: body.head, radius: 29.0 },
    Bone { name: "hat or head wrap", from: body.head, to: crown, radius: 15.0 },
    Bone { name: "neck", from: body.head, to: body.neck, radius: 10.0 },
    Bone { name: "spine", from: body.neck, to: body.hips, radius: 10.0 },
    Bone {
      name: "chest",
      from: body.neck.toward(body.hips, 0.3),
      to: body.neck.toward(body.hips, 0.8),
      radius: 35.0,
    },
  ]
  trunk + sides.flat_map(side => {
    (arm, leg, hip) = (body.arm(side), body.leg(side), body.hips + Point(side * 20.0, 0.0))
    [
      Bone { name: "shoulder", from: body.neck, to: body.shoulder(side) },
      Bone { name: "upper arm", from: body.shoulder(side), to: arm.joint, radius: 12.0 },
      Bone { name: "forearm", from: arm.joint, to: arm.end },
      Bone { name: "hand", from: arm.end, to: arm.end, radius: 8.0 },
      Bone { name: "thigh", from: hip, to: leg.joint, radius: 15.0 },
      Bone { name: "shin", from: leg.joint, to: leg.end },
    ]
  })
}

// The parts of a sitter that a lamp behind would shine through.
fn leaks(stance: Stance) -> List<Text> {
  surface = on_stage([stance])
  bones_of(skeleton_of(stance)).filter(bone => not is_solid(surface, bone)).map(bone => bone.name)
}

fn is_solid(surface: Surface, bone: Bone) -> Bool {
  for along in 0..=150 {
    middle = bone.from.toward(bone.to, F64(along) / 150.0)
    for step in -2..=2 {
      out = bone.radius * F64(step) / 2.0
      for offset in [Point(out, 0.0), Point(0.0, out)] {
        if patch_at(surface, middle + offset).sitter != solid { return false }
      }
    }
  }

  true
}

test "a sitter is solid from head to foot, in each outfit and pose, facing each way" {
  (outfit, pose) = (Outfit.all[each(0..Outfit.all.size)], Pose.all[each(0..Pose.all.size)])
  for facing in Facing.all {
    expect leaks(holding(outfit, Placement { x: 360, pose, facing })) == []
  }
}

// All of a sitter who's here is in the frame.
type WellInside = Int where wings <= it <= width - wings
type Percent = Int where 0 <= it < 100

test "a sitter is solid at any point of any move" (
  outfit: Outfit,
  placements: [(WellInside, Pose, Facing); 2],
  percent: Percent,
) {
  ends = placements.map(((x, pose, facing)) => Placement { x, pose, facing })
  expect leaks(Stance { outfit, dye: :sky, from: ends[0], to: ends[1], percent }) == []
}

test "a sitter at the frame's edge is cut off there, and one in the wings isn't seen" {
  (edge, beyond, facing) = each((0, -wings, Facing.right), (width - 1, width + wings, Facing.left))
  surface = on_stage([holding(:boubou, Placement { x: edge, pose: :standing })])
  expect surface[300 * width + edge].sitter == solid
  expect surface[300 * width + width - 1 - edge] == blue_cloth

  waiting = Outfit.all.flat_map(outfit => Pose.all.map(pose => holding(outfit, Placement {
    x: beyond,
    pose,
    facing,
  })))

  expect on_stage(waiting).count(patch => patch != blue_cloth) == 0
}

test "a sitter is in the frame up to the very place where the last of them is painted" {
  set_time_limit(2m)
  (outfit, pose) = (Outfit.all[each(0..Outfit.all.size)], Pose.all[each(0..Pose.all.size)])
  for facing in Facing.all {
    for (edge, step) in [(0, -1), (width, 1)] {
      outward = List.filled_by(wings + 1, past => holding(outfit, Placement {
        x: edge + step * past,
        pose,
        facing,
      }))

      showing = outward.count(is_in_frame)
      expect on_stage([outward[showing - 1]]).any(patch => patch != blue_cloth)
      expect on_stage(outward[showing..]).all(patch => patch == blue_cloth)
    }
  }
}

test "the cloth shows under an arm and between the legs, unless a stool is there" {
  proud = on_stage([holding(:suit, Placement { x: 360, pose: :proud })])
  expect patch_at(proud, Point(425.0, 255.0)) == blue_cloth
  expect patch_at(proud, Point(360.0, 415.0)) == blue_cloth
  seated = on_stage([holding(:suit, Placement { x: 360, pose: :seated })])
  expect patch_at(seated, Point(360.0, 415.0)).sitter == solid
}

test "none of the cloth's color is left where a sitter is solid" {
  stance = holding(each(Outfit.boubou, Outfit.suit), Placement { x: 360, pose: :dancing })
  (on_blue, on_red) = (on_stage([stance]), on_stage([stance], cloth: Patch { red: 4000 }))
  for pixel, patch in on_blue {
    if patch.sitter == solid { expect patch == on_red[pixel] }
  }
}

test "a later sitter stands in front of an earlier one" {
  awa = holding(:boubou, Placement { x: 340, pose: :standing })
  madou = Stance { ..holding(:suit, Placement { x: 380, pose: :standing }), dye: :emerald }
  chest = Point(360.0, 280.0)
  seen = [on_stage([awa]), on_stage([madou]), on_stage([madou, awa]), on_stage([awa, madou])].map(
    surface => patch_at(surface, chest)
  )
  expect seen[0] != seen[1]
  expect seen[2] == seen[0] and seen[3] == seen[1]
}
