import random
import ./fixtures { painting, random_works }
import ./works { Material }

test "each work is in its band once, in the file's order" {
  var rng = random.new(1)
  works = random_works(edit rng, each(0, section_size + 100)).map(work => Packed(work))
  bands = Bands(works, Levels(300))
  var expected = List.filled(bands.levels.band_count, List<Size>())
  for position, work in works { expected[bands.levels.band_of(work)].push(position) }
  expect List.filled_by(expected.size, band => bands.positions(band)) == expected
}

test "a band's shelves have the same reach, and are close together if water can reach them" {
  water_cm = each(0, 251, 400, max_height_cm)
  levels = Levels(water_cm)
  var bottoms = Map<Size, Height>()
  for shelf_cm in 0..=max_height_cm {
    bottom =
      bottoms.get_or_insert(levels.band_of(Packed(Work { ..painting(), shelf_cm })), shelf_cm)
    expect damage.fire_reach(shelf_cm) == damage.fire_reach(bottom)
    expect shelf_cm - bottom < upper_level_cm or bottom >= water_cm
  }
}

test "materials and packings never share a band" {
  levels = Levels(0)
  var seen = Set<Size>()
  for material in Material.all {
    for packing in Packing.all {
      seen.add(levels.band_of(Packed(Work { ..painting(), material, packing })))
    }
  }

  expect seen.size == kind_count
}
