import ../rules/feel { Feel }

fn swung() -> Groove {
  Groove(Feel { leans: [0, 500, 0, 500, 0, 500, 0, 500] }, 100)
}

test "both feet are down as each step sounds" (step: u8) {
  pose = pose_at(step, 0.0, swung())
  expect pose.left_lift == 0.0 and pose.right_lift == 0.0
}

test "a long step is higher than a short one, and the feet take turns by the beat" {
  expect pose_at(0, 0.5, swung()).left_lift.is_near(19.5, 0.001)
  expect pose_at(1, 0.5, swung()).left_lift.is_near(6.5, 0.001)
  expect pose_at(2, 0.5, swung()).right_lift.is_near(19.5, 0.001)
}

test "the sway doesn't jump from one step to the next" (step: u8) {
  expect pose_at(step, 1.0, swung()).tilt.is_near(pose_at(Int(step) + 1, 0.0, swung()).tilt, 0.001)
}
