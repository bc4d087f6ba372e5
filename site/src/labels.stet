// Finds room in the chart for a dot's label.

pub data Area { left: Int, top: Int, right: Int, bottom: Int }

// This has room for the widest dot, with its outline.
pub fn around_dot(x: Int, y: Int) -> Area {
  Area { left: x - 7, top: y - 7, right: x + 7, bottom: y + 7 }
}

fn overlap(a: Area, b: Area) -> Bool {
  max(a.left, b.left) < min(a.right, b.right) and max(a.top, b.top) < min(a.bottom, b.bottom)
}

// Where a line from the dot meets its label: at the nearer end, or else in the middle.
pub fn Area.anchor(self, x: Int, y: Int) -> (Int, Int) {
  middle = (@top + @bottom) / 2
  if x <= @left { return (@left, middle) }
  if x >= @right { return (@right, middle) }
  ((@left + @right) / 2, if y < middle { @top } else { @bottom })
}

// The free area that's nearest to the dot, and is large enough for the name in a wide font.
pub fn place_label(name: Str, x: Int, y: Int, bounds: Area, taken: [Area]) -> Area? {
  claim if result is some(area) {
    every other in taken { not overlap(area, other) }
  }

  (width, height) = (7 * name.size + 6, 14)
  var best: Area? = none, least = 0
  for top in bounds.top..=bounds.bottom - height by 2 {
    for left in bounds.left..=bounds.right - width by 2 {
      area = Area { left, top, right: left + width, bottom: top + height }
      (near_x, near_y) = area.anchor(x, y)

      // A label reads best beside its dot, so a step up or down counts for more.
      distance = (near_x - x).abs() + 2 * (near_y - y).abs()
      if (best is none or distance <= least) and not taken.any(other => overlap(area, other)) {
        (best, least) = (area, distance)
      }
    }
  }

  best
}
