// What a cloud screen changes, and what it leaves alone.

import ./maps {
  Few, Seen, Setup, add_sample, arctic, cell_at, cells_of, clear, cloud, cloud_flags, eight_of,
  four_pixels, mixed, patchy_pass, report_of_eight, screened_arctic, screened_small, small,
}
import /src/pass { Pass }
import /src/samples { Sample, bow_tie }
import /src/screen { CloudScreen }
import /swaths { Mosaic, Report }

const all_cloud = List.filled(8, Seen { id: 1, angle: 5.0, kelvin: 228.0, flag: 4, share: 1.0 })
const all_clear = List.filled(8, Seen { id: 2, angle: 60.0, kelvin: 255.0, flag: 1, share: 0.0 })

test "a clear look beats a cloudy one that's straighter and newer, in either order" {
  var cloud_first = screened_arctic.map_of([cloud]), clear_first = screened_arctic.map_of([])
  expect add_sample(edit cloud_first, clear) == report_of_eight(won: 8, cleared: 8)
  expect add_sample(edit clear_first, clear) == report_of_eight(won: 8, cleared: 0)
  expect add_sample(edit clear_first, cloud) == report_of_eight(won: 0, cleared: 0)
  expect eight_of(cloud_first) == all_clear and eight_of(clear_first) == all_clear
}

test "with no screen, or one that lists nothing, the straighter cloud wins" {
  var mosaic = each(arctic, arctic.screening([])).map_of([])
  expect add_sample(edit mosaic, cloud) == report_of_eight(won: 8, cleared: 0)
  expect add_sample(edit mosaic, clear) == report_of_eight(won: 0, cleared: 0)
  expect eight_of(mosaic) == all_cloud.map(seen => Seen { ..seen, share: 0.0 })
}

test "between two clear looks or two cloudy ones, the straighter wins, in any order" {
  var mosaic = screened_arctic.map_of([cloud])
  expect add_sample(edit mosaic, mixed) == report_of_eight(won: 5, cleared: 5)
  expect eight_of(mosaic).map(seen => seen.id) == [1, 1, 3, 1, 3, 3, 3, 3]
  expect add_sample(edit mosaic, clear) == report_of_eight(won: 3, cleared: 3)
  expect eight_of(mosaic).map(seen => seen.id) == [2, 2, 3, 2, 3, 3, 3, 3]

  var samples = [cloud, clear, mixed]
  samples.swap(0, each(0..3))
  samples.swap(1, each(1..3))
  expect eight_of(screened_arctic.map_of(samples)) == eight_of(mosaic)
}

test "a clear cell averages only its clear pixels, and a cloudy cell all of them" {
  mosaic = each(screened_arctic, arctic.screening([4, 3, 4])).map_of([mixed])
  (flags, kelvin) = (mosaic.categories(0), mosaic.brightness(0))
  expect flags[cell_at(258, 189)] == 0 and F64(kelvin[cell_at(258, 189)]).is_near(250.729, 0.001)
  expect flags[cell_at(257, 189)] == 3 and F64(kelvin[cell_at(257, 189)]).is_near(230.351, 0.001)

  var unscreened = arctic.map_of([])
  expect add_sample(edit unscreened, mixed) == report_of_eight(won: 8, cleared: 0)
  expect F64(unscreened.brightness(0)[cell_at(258, 189)]).is_near(244.739, 0.001)
}

test "a cell's cloud share is its cloudy pixels' part of the weight" {
  mosaic = each(screened_arctic, arctic.screening([4, 3, 4])).map_of([mixed])
  shares = mosaic.cloud_shares()
  expect F64(shares[cell_at(258, 189)]).is_near(0.2713, 0.0001)
  expect F64(shares[cell_at(257, 189)]).is_near(0.9840, 0.0001)
  expect shares[cell_at(257, 188)] == 1.0 and shares[cell_at(259, 189)] == 0.0
  expect shares[cell_at(0, 0)].is_nan()
}

test "the cloud share plays no part in who wins" {
  mosaic = screened_arctic.map_of([clear, mixed])
  expect mosaic.sources()[cell_at(258, 189)] == mixed.id
  expect mosaic.cloud_shares()[cell_at(258, 189)] > 0.0
}

test "a layer that only cloudy pixels have is missing in a clear cell" {
  var sample = copy mixed
  sample.brightness.push([F32.nan(), F32.nan(), 40.0, 40.0])
  mosaic = Setup { ..screened_arctic, brightness_layers: 2 }.map_of([sample])

  second = mosaic.brightness(1)
  expect second[cell_at(258, 189)].is_nan() and second[cell_at(257, 189)] == 40.0
  expect eight_of(mosaic) == eight_of(screened_arctic.map_of([mixed]))
}

test "a cell that's won by a look of the same kind isn't cleared" {
  sample = each(cloud, clear)
  var mosaic = screened_arctic.map_of([sample])
  expect add_sample(edit mosaic, Sample { ..sample, id: 9 }) == report_of_eight(won: 8, cleared: 0)
}

test "a clear pass with no readings leaves the cloud where it is" {
  var mosaic = screened_arctic.map_of([cloud])
  expect add_sample(edit mosaic, Sample { ..clear, brightness: [List.filled(4, F32.nan())] })
    == Report { ..report_of_eight(won: 0, cleared: 0), covered_cells: 0 }
  expect eight_of(mosaic) == all_cloud
}

test "a clear pass that's refused leaves the cloud where it is" {
  var mosaic = screened_arctic.map_of([cloud])
  expect add_sample(edit mosaic, Sample { ..clear, id: 1 }) fails :duplicate_id(1)
  expect eight_of(mosaic) == all_cloud
}

test "the screen reads only its own layer, even on a map of categories alone" {
  layer = each(0, 1)
  screen = CloudScreen { layer, values: [4] }
  var mosaic = Setup { ..arctic, brightness_layers: 0, category_layers: 2, screen }.map_of([])
  for (sample, other) in [(cloud, clear), (clear, cloud)] {
    categories = [sample.flags[..], other.flags[..]]
    _ = sample.lend(pass => mosaic.add(Pass { ..pass, brightness: [], categories }))
  }

  expect mosaic.sources()[cell_at(258, 189)] == if layer == 0 { clear.id } else { cloud.id }
}

// Its cloudy pixels have been blanked, as many products do.
const blanked = four_pixels(1, 0, 10.0, [250.0, 252.0, F32.nan(), F32.nan()], [0, 1, 4, 3])

test "the screen misses cloudy pixels whose brightness is blanked" {
  var mosaic = screened_arctic.map_of([])
  report = add_sample(edit mosaic, blanked)
  expect report.skipped_pixels == 0 and report.covered_cells == 6

  cell = cell_at(257, 189)
  expect mosaic.categories(0)[cell] == 1 and mosaic.cloud_shares()[cell] == 0.0
  expect F64(mosaic.brightness(0)[cell]).is_near(252.0, 0.001)
  expect mosaic.sources()[cell_at(257, 188)] is none and mosaic.sources()[cell_at(258, 188)] is none
}

test "a layer that's never missing brings back a blanked pixel's flag and weight" {
  var sample = copy blanked
  sample.brightness.push([0.0, 0.0, 0.0, 0.0])
  var mosaic = Setup { ..screened_arctic, brightness_layers: 2 }.map_of([])
  expect add_sample(edit mosaic, sample).covered_cells == 8

  (flags, kelvin, shares) = (mosaic.categories(0), mosaic.brightness(0), mosaic.cloud_shares())
  (mostly, wholly, partly) = (cell_at(257, 189), cell_at(257, 188), cell_at(258, 189))
  expect flags[mostly] == 3 and F64(kelvin[mostly]).is_near(252.0, 0.001)
  expect F64(shares[mostly]).is_near(0.9840, 0.0001)
  expect flags[wholly] == 3 and kelvin[wholly].is_nan() and shares[wholly] == 1.0
  expect flags[partly] == 0 and F64(kelvin[partly]).is_near(250.729, 0.001)
  expect F64(shares[partly]).is_near(0.2713, 0.0001)
}

// Passes of many pixels, on the small map.

fn Mosaic.cloudy_cells(self) -> List<Bool> { @categories(0).map(flag => flag == 10 or flag == 30) }

fn Mosaic.clear_cells(self) -> List<Bool> { @categories(0).map(flag => flag == 0 or flag == 20) }

test "a cell goes to the best clear look, or else is as it would be with no screen" (
  plans: [(Few, Few, u16); 4],
  turn: Few,
) {
  samples = List.filled_by(4, id => patchy_pass(id, plans[id].0, plans[id].1, plans[id].2))
  alone = samples.map(sample => screened_small.map_of([sample]))
  (angles, cells) =
    (alone.map(mosaic => mosaic.view_angles()), alone.map(mosaic => cells_of(mosaic)))
  shares = alone.map(mosaic => mosaic.cloud_shares())
  seen_clear = samples.map(sample => small.map_of([sample]).clear_cells())
  unscreened = cells_of(small.map_of(samples))

  together = screened_small.map_of(samples[turn..] + samples[..turn].reversed())
  together_shares = together.cloud_shares()
  for at, cell in cells_of(together) {
    clear_looks = [0, 1, 2, 3].filter(id => seen_clear[id][at])
    best = clear_looks.min_by(id => (angles[id][at], -plans[id].1, -id))
    expect cell == if best is some(id) { cells[id][at] } else { unscreened[at] }
    expect (cell.source is none) == (unscreened[at].source is none)
    expect if cell.source is some(id) {
      together_shares[at] == shares[id][at]
    } else {
      together_shares[at].is_nan()
    }
  }
}

test "what a cloudy pixel reads makes no difference to a clear cell" (
  heading: Few,
  seed: u16,
  reading: F32,
) {
  sample = patchy_pass(0, heading, 0, seed)
  var changed = copy sample
  for at, flag in sample.flags {
    // A pixel with no reading covers nothing, so each one has to keep a reading, or keep none.
    if not cloud_flags.has(flag) or not sample.brightness[0][at].is_finite() { continue }
    changed.brightness[0][at] = if reading.is_finite() { reading } else { F32.max_value() }
    changed.brightness[1][at] = reading
  }

  mosaic = screened_small.map_of([sample])
  (before, after) = (cells_of(mosaic), cells_of(screened_small.map_of([changed])))
  expect before != after and mosaic.clear_cells().has(true)
  for at, is_clear in mosaic.clear_cells() {
    if is_clear { expect before[at] == after[at] }
  }
}

test "the report counts the cells whose flags turned clear, and otherwise ignores cloud" (
  plans: [(Few, Few, u16); 3],
) {
  var mosaic = screened_small.map_of([]), unscreened = small.map_of([])
  for id, (heading, seconds, seed) in plans {
    var sample = patchy_pass(id, heading, seconds, seed)
    sample.latitudes[Int(seed) % 100] = F32.nan()
    was_cloudy = mosaic.cloudy_cells()
    report = add_sample(edit mosaic, sample)

    is_clear = mosaic.clear_cells()
    cleared = List.filled_by(is_clear.size, at => was_cloudy[at] and is_clear[at])
    expect report == Report {
      ..add_sample(edit unscreened, sample),
      won_cells: mosaic.sources().count(source => source == id),
      cleared_cells: cleared.count(is_cleared => is_cleared),
    }
  }
}

test "a tie in weight between a clear pixel and a cloudy one goes as it does with no screen" {
  // Each pixel of the second scan lies exactly on one of the first.
  var sample = bow_tie(5, 4, 2, 0.0)
  for at in 0..10 { sample.repeat_position(at, at + 10) }
  (first, second) = each((u8(0), u8(10)), (u8(10), u8(0)))
  sample.flags = List.filled(10, first) + List.filled(10, second)

  mosaic = screened_small.map_of([sample])
  expect mosaic.categories(0) == small.map_of([sample]).categories(0)
  shares = mosaic.cloud_shares().filter(share => not share.is_nan())
  expect not shares.is_empty() and shares.all(share => share == 0.5)
}
