const route = [xy(0.0, 0.0), xy(-100.0, 0.0), xy(-200.0, -100.0)]

test "the creature is on each point at its beat, and falls asleep on the last" {
  beat = each(0, 1, 2, 5)
  pose = pose_at(route, F64(beat))
  expect pose.at == route[min(beat, 2)] and pose.is_asleep == (beat >= 2)
}

test "it turns the short way round" { expect pi < pose_at(route, 1.25).turn < 1.25 * pi }
