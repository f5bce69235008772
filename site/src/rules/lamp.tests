import ./glass { Cell }

fn brightness(pixels: [u8], column: Int, row: Int) -> Int {
  at = 4 * (row * glass.width + column)
  Int(pixels[at]) + pixels[at + 1] + pixels[at + 2]
}

test "under every lamp, a cell is darker for each grain in it" {
  var sand = Sand(1000)
  for (column, grains) in [(301, 1), (302, 2), (303, 10), (304, 500)] {
    for _ in 0..grains {
      if sand.in_funnel > 0 { sand.drop_grain(Cell { column, row: 200 }) }
    }
  }

  for lamp in Lamp.all {
    var pixels = List.filled(picture_size, u8(0))
    lamp.shine(sand, edit pixels)
    expect brightness(pixels, 300, 200) > 690 and brightness(pixels, 304, 200) < 60
    for column in 300..304 {
      expect brightness(pixels, column, 200) > brightness(pixels, column + 1, 200)
    }
  }
}
