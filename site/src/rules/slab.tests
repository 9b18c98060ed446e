const eastward = vec2(1, 0)

fn warmed(heat: F32) -> Slab {
  var rng = random.new(1)
  var slab = Slab(edit rng)
  for cell in 0..cell_count { slab.warm(cell, heat) }
  slab
}

fn Slab.stress_at(self, x: F32, y: F32) -> Int { @stress.stored[grid.cell_at(vec2(x, y))] }

test "wet clay has no stress, and can't pay for a crack" {
  var slab = warmed(0.1)
  expect slab.stress.built == 0 and slab.breaking_point() is none
  expect not slab.pay_for_crack(vec2(100, 80), eastward, Plates(), 0)
}

test "a crack spends the stress beside it, and turns later cracks toward itself" {
  before = warmed(0.4)
  var slab = copy before
  expect slab.breaking_point() is not none
  for x in 90..110 {
    expect slab.pay_for_crack(vec2(F32(x), 80), eastward, Plates(), 0)
  }

  expect slab.stress_at(100, 80) < before.stress_at(100, 80) / 2
  expect slab.stress_at(100, 80) < slab.stress_at(100, 90) < before.stress_at(100, 90)
  expect slab.stress_at(100, 120) == before.stress_at(100, 120)
  expect slab.stress_at(115, 80) == before.stress_at(115, 80)
  expect axis.heading_of(slab.easiest_axis(grid.cell_at(vec2(100, 84)))).x.abs() < 0.01
}

test "a crack can't spend another plate's stress" {
  var plates = Plates()
  plates.split(0, List.filled_by(cell_count, cell => grid.center(cell).y > 84))
  var slab = warmed(0.4)
  expect slab.pay_for_crack(vec2(100, 80), eastward, plates, plates.owners[0])
  expect slab.stress_at(100, 83) < warmed(0.4).stress_at(100, 83)
  expect slab.stress_at(100, 84) == warmed(0.4).stress_at(100, 84)
}
