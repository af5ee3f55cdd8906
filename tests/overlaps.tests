// Which pass supplies a cell that several cover, on a map with no screen.

import ./maps { Few, add_sample, arctic, cells_of, eight_of, four_pixels, small }
import /src/pass { Scanner }
import /src/samples { Sample, bow_tie }

test "crossing passes each keep the ground under their own track" {
  mosaic = small.map_of([
    Sample { ..bow_tie(21, 20, 10, 0.0), id: 1 },
    Sample { ..bow_tie(21, 20, 10, 90.0), id: 2 },
  ])

  sources = mosaic.sources()
  expect sources[5 * 24 + 12] == 1 and sources[12 * 24 + 5] == 2 and sources[0] is none
}

test "each cell is what the best pass gives alone, in any order" (
  plans: [(Few, Few); 4],
  turn: Few,
) {
  samples = List.filled_by(4, id => Sample {
    ..bow_tie(11, 12 + 2 * id, 4, F64(plans[id].0) * 50.0),
    id,
    time: Moment.from_seconds(plans[id].1),
  })

  alone = samples.map(sample => small.map_of([sample]))
  angles = alone.map(mosaic => mosaic.view_angles())
  cells = alone.map(mosaic => cells_of(mosaic))
  together = cells_of(small.map_of(samples[turn..] + samples[..turn].reversed()))
  for at, cell in together {
    covering = [0, 1, 2, 3].filter(id => not angles[id][at].is_nan())
    best = covering.min_by(id => (angles[id][at], -plans[id].1, -id))
    expect cell == cells[best else 0][at] and cell.source == best
    expect if cell.flag is some(flag) { samples[best else 0].flags.has(flag) } else { best is none }
  }
}

test "a slanted pass fills a hole in a straighter one" {
  var straight = Sample { ..bow_tie(21, 20, 10, 0.0), id: 1 }
  for edit layer in straight.brightness { layer[105..315].fill(F32.nan()) }
  var slanted = Sample { ..bow_tie(21, 20, 10, 0.0), id: 2 }
  slanted.angles.fill(70.0)

  sources = small.map_of([straight, slanted]).sources()
  expect sources[12 * 24 + 12] == 2 and sources[6 * 24 + 12] == 1
}

test "a straighter pass wins even where it lacks one of the layers" {
  var straight = Sample { ..bow_tie(21, 20, 10, 0.0), id: 1 }
  straight.brightness[1].fill(F32.nan())
  var slanted = Sample { ..bow_tie(21, 20, 10, 0.0), id: 2 }
  slanted.angles.fill(70.0)

  mosaic = small.map_of([straight, slanted])
  expect mosaic.sources()[12 * 24 + 12] == 1 and mosaic.brightness(1)[12 * 24 + 12].is_nan()
}

test "a pass that overlaps itself is averaged, and its straighter look only wins as its own pass" {
  slanted = four_pixels(1, 0, 60.0, [250.0; 4], [0; 4])
  straight = four_pixels(2, 0, 5.0, [270.0; 4], [0; 4])
  both = Sample {
    ..slanted,
    scanner: Scanner { ..slanted.scanner, rows_per_scan: 2 },
    latitudes: slanted.latitudes + straight.latitudes,
    longitudes: slanted.longitudes + straight.longitudes,
    angles: slanted.angles + straight.angles,
    brightness: [slanted.brightness[0] + straight.brightness[0]],
    flags: slanted.flags + straight.flags,
  }

  var together = arctic.map_of([])
  expect add_sample(edit together, both).skipped_pixels == 0
  expect eight_of(together).all(seen => F64(seen.kelvin).is_near(260.0, 0.001))

  apart = arctic.map_of([slanted, straight])
  expect eight_of(apart).all(seen => seen.id == 2 and seen.kelvin == 270.0 and seen.angle == 5.0)
}
