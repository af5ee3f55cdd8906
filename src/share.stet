// How much of the weight in a cell is that of cloudy pixels.

import ./scene { Scene }

pub type Share { cloudy: F64, clear: F64 }
  claim @cloudy >= 0.0 and @clear >= 0.0

pub fn Share.new() -> Share { Share { cloudy: 0.0, clear: 0.0 } }

// Whether it only has weight of a kind if a pixel of that kind reaches the cell.
pub spec fn Share.is_from(self, scene: Scene, cell: Int) -> Bool {
  (not @has_weight(is_cloudy: true) or scene.has_cloudy_pixel(cell))
    and (not @has_weight(is_cloudy: false) or scene.has_clear_pixel(cell))
}

pub spec fn Share.has_weight(self, is_cloudy: Bool) -> Bool {
  if is_cloudy { @cloudy > 0.0 } else { @clear > 0.0 }
}

pub inline fn Share.add(edit self, is_cloudy: Bool, weight: F64) {
  proved require weight > 0.0

  claim every kind: Bool {
    @has_weight(kind) == (kind == is_cloudy or (old self).has_weight(kind))
  }

  if is_cloudy { @cloudy += weight } else { @clear += weight }
}

pub inline fn Share.value(self) -> F32 {
  claim not (result < 0.0 or result > 1.0)

  if @cloudy == 0.0 { return 0.0 }
  if @clear == 0.0 { return 1.0 }
  F32(@cloudy / (@cloudy + @clear))
}
