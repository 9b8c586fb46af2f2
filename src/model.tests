test "a throw starts clear of the table, moving level with it" (seed: Int, throw: Size) {
  start = launch(seed, throw)
  expect start.height > 1.0
  expect start.up.length().is_near(1.0, 1e-5)
  expect start.velocity.dot(start.up).abs() < 1e-4
  expect start != launch(seed, throw + 1)
}

// A uniform direction has a uniform component along any axis.
test "no orientation is favored" {
  axis: Vector = each(vec3(1.0, 0.0, 0.0), vec3(0.0, 0.0, 1.0), vec3(0.6, 0.48, 0.64))
  var bands = [0; 10]
  for throw in 0..20_000 {
    bands[((launch(1, throw).up.dot(axis) + 1.0) * 5.0).floor().to_int_clamped(0, 9)] += 1
  }

  for count in bands { expect (count - 2000).abs() < 170 }  // That's four standard errors.
}
