import colors
import shading { vec2 }
import ../visits
import ../world { World }

// A color's place in Oklab, where the eye can just tell apart two that are 0.02 from each other.
fn as_seen(glaze: Rgb) -> shading.Vec3 {
  shown = glaze.to_srgb().map(channel => channel * 255)
  color = colors.rgb(byte(shown.r), byte(shown.g), byte(shown.b))
  (lightness, a, b) = color.to_oklab()
  shading.vec3(F32(lightness), F32(a), F32(b))
}

fn byte(channel: F32) -> u8 { u8(channel.round().to_int_clamped(0, 255)) }

// How alike the closest two pieces of different families look, each in its own shade.
fn least_difference(world: World) -> F32 {
  plates = world.current.shown().plates
  heads = families.parents(plates, world.current.family_count)
  looks = looks_of(plates, world.current)
  pieces = Set.of(plates.owners).keys().map(piece => {
    (heads.find_where(head => plates.came_from(piece, head)), as_seen(looks[piece].glaze))
  })

  var least: F32 = 1
  for (family, color) in pieces {
    for (other_family, other_color) in pieces {
      if family != other_family { least = min(least, (color - other_color).length()) }
    }
  }

  least
}

test "the families that are shown at first can all be told apart" {
  set_time_limit(2m)
  var world = World(1)
  visits.bake(edit world, 50)
  expect least_difference(world) > 0.04
}

// Thin clay makes about 30 pieces to a family, so each glaze is seen in all of its shades.
test "pieces of different families never look alike, wherever the slider is" {
  set_time_limit(5m)
  var world = World(each(0..3))
  visits.sweep(
    edit world,
    :thin,
    columns: 10,
    rows: 6,
    first: vec2(14.5, 14.5),
    apart: vec2(29, 29),
  )
  visits.bake(edit world, 50)
  for count in 2..=families.most_families {
    world.obey(:set_families(count))
    expect least_difference(world) > 0.04
  }
}
