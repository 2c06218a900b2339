const start = Pose { point: Point { x: 800, y: 0 } }

fn points(shape: Shape, ms: u32) -> List<Point> {
  var hand = Hand([Motion { from: start, shape, ms }]), all = List<Point>()
  while hand.next_frame() is some(poses) { all.append(poses.map(pose => pose.point)) }
  all
}

test "a line starts and stops gently, and the hand then rests to the end of the frame" {
  xs = points(:line(Point { x: 1800, y: 0 }), 10).map(point => point.x)
  expect xs[..10] == [828, 904, 1016, 1152, 1300, 1448, 1584, 1696, 1772, 1800]
  expect xs[10..] == [1800; 10]
}

test "a curve goes halfway to its bend" {
  path = points(:curve(Point { x: 1000, y: 400 }, Point { x: 1200, y: 0 }), 40)
  expect path[19] == Point { x: 1000, y: 200 } and path[39] == Point { x: 1200, y: 0 }
}

test "an arc keeps its radius, and a positive angle turns clockwise on the screen" {
  center = Point { x: 0, y: 0 }
  path = points(:arc(center, 180), 100)
  expect path.all(point => (point.distance_to(center) - 100.0).abs() < 0.1)
  expect path[49] == Point { x: 0, y: 800 } and path[99] == Point { x: -800, y: 0 }
}

test "there are just enough frames for the motions" (durations: List<u8>) {
  var hand = Hand(durations.map(ms => Motion { from: start, shape: :rest, ms })), frames = 0
  while hand.next_frame() is not none { frames += 1 }
  expect frames == durations.sum(ms => Int(ms)).ceil_div(20)
}
