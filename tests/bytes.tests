// Reading the flags and the passes as one byte for each cell.

import random
import ./maps {
  Few, Setup, add_sample, arctic, clear, cloud, contents_of, eight_cells, four_pixels, mixed,
  patchy_pass, screened_arctic, screened_small, small,
}
import /src/composite { LegendEntry, SourceBytes, TooManySources }
import /src/pass { Pass }
import /src/samples { Sample }

// A byte for each cell of the README's grid: these in the eight cells, and `elsewhere` in the rest.
fn arctic_bytes(eight: [u8; 8], elsewhere: u8) -> List<u8> {
  var bytes = List.filled(136_192, elsewhere)
  for at, cell in eight_cells { bytes[cell] = eight[at] }
  bytes
}

test "as bytes, a layer has its flags in the filled cells, and the fill value in the rest" {
  var mosaic = screened_arctic.map_of([])
  expect mosaic.category_bytes(0, 255) == List.filled(136_192, u8(255))

  _ = add_sample(edit mosaic, cloud)
  _ = add_sample(edit mosaic, mixed)
  expect mosaic.category_bytes(0, 200) == arctic_bytes([4, 4, 1, 4, 0, 1, 0, 0], elsewhere: 200)

  _ = add_sample(edit mosaic, clear)
  expect mosaic.category_bytes(0, 200) == arctic_bytes([1, 1, 1, 1, 0, 1, 0, 0], elsewhere: 200)
}

test "the fill value may be one that filled cells have" {
  expect screened_arctic.map_of([cloud, mixed]).category_bytes(0, 0)
    == arctic_bytes([4, 4, 1, 4, 0, 1, 0, 0], elsewhere: 0)
}

test "each category layer is read as its own bytes" {
  var mosaic = Setup { ..arctic, category_layers: 2 }.map_of([])
  categories = [cloud.flags[..], clear.flags[..]]
  _ = cloud.lend(pass => mosaic.add(Pass { ..pass, categories }))
  expect mosaic.category_bytes(0, 255) == arctic_bytes([4; 8], elsewhere: 255)
  expect mosaic.category_bytes(1, 255) == arctic_bytes([1; 8], elsewhere: 255)
}

fn entry_of(id: Int, seconds: Int, cells: Int) -> LegendEntry {
  LegendEntry { id, time: Moment.from_seconds(seconds), cells }
}

// The three are the cells where `mixed` is cloudy, and the five are those where it's clear.
fn arctic_sources(three: u8, five: u8, legend: [LegendEntry]) -> SourceBytes {
  bytes = arctic_bytes([three, three, five, three, five, five, five, five], elsewhere: 0)
  SourceBytes { bytes, legend }
}

test "a new map has an empty legend, and every cell's byte is 0" {
  expect screened_arctic.map_of([]).source_bytes()
    == SourceBytes { bytes: List.filled(136_192, u8(0)), legend: [] }
}

test "a pass that won nothing isn't in the legend" {
  mosaic = arctic.map_of([cloud, clear, mixed])
  expect mosaic.source_bytes() == arctic_sources(three: 1, five: 1, legend: [entry_of(1, 200, 8)])
  expect mosaic.category_bytes(0, 255) == arctic_bytes([4; 8], elsewhere: 255)
}

test "the legend lists the oldest pass first, and reading again gives the same" {
  mosaic = screened_arctic.map_of([cloud, mixed])
  for _ in 0..2 {
    expect mosaic.source_bytes()
      == arctic_sources(three: 1, five: 2, legend: [entry_of(1, 200, 3), entry_of(3, 300, 5)])
    expect mosaic.category_bytes(0, 200) == arctic_bytes([4, 4, 1, 4, 0, 1, 0, 0], elsewhere: 200)
  }
}

test "a pass that has lost all its cells leaves the legend, in any order" {
  var samples = [cloud, mixed, clear]
  samples.swap(0, each(0..3))
  samples.swap(1, each(1..3))
  var mosaic = screened_arctic.map_of(samples[..2])
  _ = mosaic.source_bytes()
  _ = add_sample(edit mosaic, samples[2])

  expect mosaic.source_bytes()
    == arctic_sources(three: 1, five: 2, legend: [entry_of(2, 100, 3), entry_of(3, 300, 5)])
  expect mosaic.category_bytes(0, 200) == arctic_bytes([1, 1, 1, 1, 0, 1, 0, 0], elsewhere: 200)
}

test "of two passes with the same time, the lower id is listed first" {
  mosaic = screened_arctic.map_of([
    Sample { ..cloud, id: 5_000_000_000 },
    Sample { ..mixed, id: -7, time: cloud.time },
  ])

  legend = [entry_of(-7, 200, 5), entry_of(5_000_000_000, 200, 3)]
  expect mosaic.source_bytes() == arctic_sources(three: 2, five: 1, legend: legend)
}

test "a pass that has no readings, or is refused, isn't in the legend" {
  var mosaic =
    screened_arctic.map_of([cloud, Sample { ..clear, brightness: [List.filled(4, F32.nan())] }])
  expect add_sample(edit mosaic, Sample { ..mixed, id: 1 }) fails :duplicate_id(1)
  expect mosaic.source_bytes() == arctic_sources(three: 1, five: 1, legend: [entry_of(1, 200, 8)])
}

test "a map with no category layers has a legend" {
  var mosaic = Setup { ..arctic, category_layers: 0 }.map_of([])
  _ = cloud.lend(pass => mosaic.add(Pass { ..pass, categories: [] }))
  expect mosaic.source_bytes() == arctic_sources(three: 1, five: 1, legend: [entry_of(1, 200, 8)])
}

// A small pass that lies far from those with other ids, from 0 to 319.
fn lone_pass(id: Size) -> Sample {
  (latitude, longitude) = (F32(66 + 2 * (id / 40)), F32(9 * (id % 40)))
  Sample {
    ..cloud,
    id,
    latitudes: [latitude, latitude, latitude + 0.2, latitude + 0.2],
    longitudes: [longitude, longitude + 0.5, longitude, longitude + 0.5],
  }
}

test "255 passes can be numbered, and a 256th is refused only while they all hold cells" {
  var mosaic = screened_arctic.map_of(List.filled_by(255, id => lone_pass(id)))
  full = mosaic.source_bytes()
  expect full.legend.map(entry => entry.id) == List.filled_by(255, id => id)
  expect full.bytes
    == mosaic.sources().map(source => if source is some(id) { u8(id + 1) } else { 0 })

  // A pass that takes all of another's cells takes its place among the 255.
  expect add_sample(edit mosaic, Sample { ..lone_pass(0), id: 1000 }).won_cells
    == full.legend[0].cells
  expect mosaic.source_bytes().legend.last()?.id == 1000

  won = add_sample(edit mosaic, lone_pass(255)).won_cells
  expect mosaic.source_bytes() fails TooManySources { passes: 256 }
  expect won > 0 and mosaic.sources().count(source => source == 255) == won
  expect mosaic.category_bytes(0, 9) == mosaic.categories(0).map(flag => flag else 9)

  // This one has two scans, which displace two passes.
  (first, second) = (lone_pass(1), lone_pass(255))
  _ = add_sample(edit mosaic, Sample {
    ..four_pixels(1001, 200, 5.0, [228.0; 8], [4; 8]),
    latitudes: first.latitudes + second.latitudes,
    longitudes: first.longitudes + second.longitudes,
    angles: first.angles + second.angles,
  })

  expect mosaic.source_bytes().legend.size == 255
}

// What the bytes and the legend should be, worked out from the list of ids.
fn renumber(sources: [Int?], samples: [Sample]) -> SourceBytes {
  var expected = SourceBytes { bytes: List.filled(sources.size, u8(0)), legend: [] }
  for sample in samples.sorted_by(sample => sample.id).sorted_by(sample => sample.time) {
    cells = sources.count(source => source == sample.id)
    if cells == 0 { continue }

    expected.legend.push(LegendEntry { id: sample.id, time: sample.time, cells })
    for cell, source in sources {
      if source == sample.id { expected.bytes[cell] = u8(expected.legend.size) }
    }
  }

  expected
}

test "after each pass the bytes agree with the lists, and neither order nor reading changes them" (
  plans: [(Few, Few, u16); 5],
  is_screened: Bool,
  fill: u8,
  seed: u16,
) {
  var samples = List.filled_by(5, id => patchy_pass(id, plans[id].0, plans[id].1, plans[id].2))
  setup = if is_screened { screened_small } else { small }
  unread = setup.map_of(samples)

  var rng = random.new(seed)
  rng.shuffle(edit samples)
  var mosaic = setup.map_of([])
  for sample in samples {
    _ = add_sample(edit mosaic, sample)
    image = mosaic.source_bytes()
    expect image == renumber(mosaic.sources(), samples)
    expect image.legend.sum(entry => entry.cells) == image.bytes.count(byte => byte != 0)
    expect mosaic.category_bytes(0, fill) == mosaic.categories(0).map(flag => flag else fill)
  }

  expect contents_of(mosaic) == contents_of(unread)
  expect mosaic.category_bytes(0, fill) == unread.category_bytes(0, fill)
}
