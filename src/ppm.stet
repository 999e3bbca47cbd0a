// Binary PPM (P6) images, written a row at a time.

pub data Color { red: u8, green: u8, blue: u8 }

pub fn rgb(red: u8, green: u8, blue: u8) -> Color { Color { red, green, blue } }

pub fn header(width: Int, height: Int) -> Text { "P6\n{width} {height}\n255\n" }

pub fn encode_row(colors: [Color]) -> List<u8> {
  claim result.size == 3 * colors.size
  claim every i, color in colors {
    rgb(result[3 * i], result[3 * i + 1], result[3 * i + 2]) == color
  }

  var bytes = List<u8>()
  for color in colors {
    bytes.push(color.red)
    bytes.push(color.green)
    bytes.push(color.blue)
  }

  bytes
}

expect header(4, 2) == "P6\n4 2\n255\n"
expect encode_row([rgb(1, 2, 3), rgb(4, 5, 6)]) == [1, 2, 3, 4, 5, 6]
