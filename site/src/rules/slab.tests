const eastward = vec2(1, 0)

fn warmed(heat: F32) -> Slab {
  var rng = random.new(1)
  var slab = Slab(edit rng)
  for cell in 0..cell_count { slab.warm(cell, heat) }
  slab
}

fn Slab.stress_at(self, x: F32, y: F32) -> Int { @stress.stored[grid.cell_at(vec2(x, y))] }

test "wet clay has no stress, and can't pay for a crack" {
  var slab = warmed(0.1)
  expect slab.stress.built == 0 and slab.breaking_point() is none
  expect not slab.pay_for_crack(vec2(100, 80), eastward, Plates(), 0)
}

test "a crack spends the stress beside it, and turns later cracks toward itself" {
  before = warmed(0.4)
  var slab = copy before
  expect slab.breaking_point() is not none
  for x in 90..110 {
    expect slab.pay_for_crack(vec2(F32(x), 80), eastward, Plates(), 0)
  }

  expect slab.stress_at(100, 80) < before.stress_at(100, 80) / 2
  expect slab.stress_at(100, 80) < slab.stress_at(100, 90) < before.stress_at(100, 90)
  expect slab.stress_at(100, 120) == before.stress_at(100, 120)
  expect slab.stress_at(115, 80) == before.stress_at(115, 80)
  expect axis.heading_of(slab.easiest_axis(grid.cell_at(vec2(100, 84)))).x.abs() < 0.01
}

test "a crack can't spend another plate's stress" {
  var plates = Plates()
  plates.split(0, List.filled_by(cell_count, cell => grid.center(cell).y > 84))
  var slab = warmed(0.4)
  expect slab.pay_for_crack(vec2(100, 80), eastward, plates, plates.owners[0])
  expect slab.stress_at(100, 83) < warmed(0.4).stress_at(100, 83)
  expect slab.stress_at(100, 84) == warmed(0.4).stress_at(100, 84)
}

const middle = vec2(144, 88)

// The grain is named for how it lies to a crack that runs eastward. A price is 90,000 for each
// millimeter of depth, times e^-0.7 along a grain and e^0.7 across one.
table Ground        | height: F32 | combing: Vec2 | price: Int | reach: F32 {
  thin              | -99         | vec2(0, 0)    | 180_000    | 14
  thick             | 99          | vec2(0, 0)    | 810_000    | 63
  thin_along_grain  | -99         | vec2(9, 0)    | 89_385     | 7
  thin_across_grain | -99         | vec2(0, 9)    | 362_475    | 28.2
}

// Clay that has set, with the same stress in every cell.
fn loaded(ground: Ground, amount: Size) -> Slab {
  var slab = warmed(0)
  slab.clay.heap(middle, 900, ground.height)
  slab.clay.comb(middle, 900, ground.combing)
  for cell in 0..cell_count {
    _ = slab.clay.dry(cell, 0.5)
    slab.stress.build(cell, amount)
  }

  slab
}

test "a millimeter of crack costs more in deep clay, and across a grain" {
  ground = each(Ground.all)
  expect price(loaded(ground, 0).section(grid.cell_at(middle), eastward)) == ground.price
}

test "a crack can't go on at 24% of the stress that breaks the weakest clay, and can at 28%" {
  ground = each(Ground.all)
  var poor = loaded(ground, 24_000), rich = loaded(ground, 28_000)
  expect not poor.pay_for_crack(middle, eastward, Plates(), 0)
  expect rich.pay_for_crack(middle, eastward, Plates(), 0)
  expect ground.price <= rich.stress.spent < ground.price * 6 / 5
}

test "what pays is within 2 mm ahead or behind, and within the crack's reach to each side" {
  ground = each(Ground.all)
  angle = if ground.combing == Vec2.zero() { F32(each(0.0, 0.8, 1.57, 2.5, 4.0)) } else { 0 }
  heading = shading.direction(angle)
  var slab = loaded(ground, 100_000)
  expect slab.pay_for_crack(middle, heading, Plates(), 0)
  for cell, left in slab.stress.stored {
    offset = grid.center(cell) - middle
    (ahead, aside) = (offset.dot(heading).abs(), offset.cross(heading).abs())
    if ahead > 2 or aside > ground.reach { expect left == 100_000 }
    if ahead < 1.5 and aside < ground.reach * 0.9 { expect left < 100_000 }
  }
}
