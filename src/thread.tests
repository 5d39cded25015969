test "poses keep their spacing around a corner" {
  poses = poses_along([Point(0.0, 0.0), Point(5.0, 0.0), Point(5.0, 0.0), Point(5.0, 6.0)], 3.0)
  expect poses.map(pose => pose.at.text()) == ["0 0", "3 0", "5 1", "5 4"]
}

test "a stitch crosses its curve" {
  expect Pose { at: Point(10.0, 20.0), heading: 0.0 }.stitch(-4.0, 4.0, 0.5) == "M8 16L12 24"
}

test "a chart has a cross for each symbol" {
  expect crosses(["#.", "o#"], '#', Point(0.0, 100.0), 50.0)
    == "M9 109l32 32m0 -32l-32 32M59 159l32 32m0 -32l-32 32"
}
