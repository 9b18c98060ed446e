import shading { vec2 }

fn through(places: [Vec2]) -> Path {
  Path { points: places.map(at => Point { at, dryness: 1, tick: 0 }), heading: vec2(1, 0) }
}

test "a last stride blocks what crosses it, but not the crack that goes on from where it ended" {
  line = through([vec2(10, 5), vec2(11, 5), vec2(13, 5)])
  expect line.last_stride_blocks(vec2(12, 4.5), vec2(12, 5.5))
  expect line.cut_short(vec2(12, 4.5), vec2(12, 5.5)) == vec2(12, 5)
  expect not line.last_stride_blocks(vec2(12, 3.9), vec2(12, 4.9))
  expect not line.last_stride_blocks(vec2(13.1, 4.5), vec2(13.1, 5.5))

  // Rounding may leave the tip that was met just to one side of the stride.
  expect not line.last_stride_blocks(vec2(12.9999, 4.9999), vec2(12.9999, 5.9999))
}
