test "at any size, a disc at rest shows its face in full" {
  size = each(1, 2, 3, 5, 8, 16)
  middle = size / 2 * size + size / 2
  expect sprite(dark_pose, size)[middle] == dark_face
  expect sprite(bright_pose, size)[middle] == bright_face
}

test "a disc is round, and narrows to its edge before it shows its other face" {
  expect sprite(bright_pose, 12)[0] == backing
  light = List.filled_by(bright_pose + 1, pose => sprite(u8(pose), 12).sum(color => Int(color)))
  expect light[..7].reversed().is_sorted() and light[7..].is_sorted()
  expect light[6] < light[0] / 4 and light[7] < light[13] / 4
}
