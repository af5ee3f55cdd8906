// Tells cloudy pixels from clear ones.

// A pixel is cloudy if its value in this layer of categories is one of these, and is otherwise
// clear.
pub data CloudScreen { layer: Size, values: List<u8> }

// A CloudScreen as a table, so that a pixel costs the same however many values were listed.
pub type Screen { pub readonly layer: Size, is_cloud: [Bool; 256] }

pub fn Screen.new(given: CloudScreen) -> Screen {
  claim never panics
  claim result.layer == given.layer
  claim every value: u8 { result.lists(value) == given.values.has(value) }

  var is_cloud = [false; 256]
  for value in given.values { is_cloud[Int(value)] = true }
  Screen { layer: given.layer, is_cloud }
}

pub inline fn Screen.lists(self, value: u8) -> Bool { @is_cloud[Int(value)] }

// Whether there's no screen, or its layer is one of this many.
pub spec fn screen_fits(screen: Screen?, category_layers: Int) -> Bool {
  if screen is some(found) { found.layer < category_layers } else { true }
}
