import ./samples { Sample, bow_tie }

// Offers a pass that covers only cell 1, with its id as its brightness and its category.
fn Composite.offer(edit self, id: u8, seconds: Int, angle: Angle) -> Int {
  sample = Sample {
    ..bow_tie(2, 1, 1, 0.0),
    id,
    time: Moment.from_seconds(seconds),
    flags: [99, id],
  }

  patch = Patch { hits: [Hit { cell: 1, pixel: 1, angle }], brightness: [[F32(id)]] }
  sample.lend(pass => @overlay(pass, [patch]).won)
}

fn Composite.is_won_by(self, id: u8) -> Bool {
  @look(1)?.id == Int(id) and @brightness_at(0, 1) == F32(id) and @category_at(0, 1) == id
}

test "a cell that no pass covers stays empty in every layer" {
  var composite = Composite.new(2, 1, 1)
  expect composite.offer(7, 0, 9000) == 1 and composite.is_won_by(7)
  expect composite.look(0) is none and composite.category_at(0, 0) is none
  expect composite.brightness_at(0, 0).is_nan()
}

test "the straightest look wins, however old it is" {
  var composite = Composite.new(2, 1, 1)
  expect composite.offer(1, 100, 2000) == 1
  expect composite.offer(2, 9_000_000_000, 2001) == 0 and composite.is_won_by(1)
  expect composite.offer(3, -100, 1999) == 1 and composite.is_won_by(3)
}

test "a tie goes to the newer pass, and not to the one added last" {
  var composite = Composite.new(2, 1, 1)
  expect composite.offer(2, 100, 2000) == 1
  expect composite.offer(3, 99, 2000) == 0 and composite.is_won_by(2)
  expect composite.offer(1, 101, 2000) == 1 and composite.is_won_by(1)
}

test "a tie in time too goes to the higher id" {
  var composite = Composite.new(2, 1, 1)
  expect composite.offer(2, 100, 2000) == 1
  expect composite.offer(1, 100, 2000) == 0 and composite.is_won_by(2)
  expect composite.offer(3, 100, 2000) == 1 and composite.is_won_by(3)
}
