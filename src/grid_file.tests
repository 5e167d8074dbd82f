import ./samples { at, noon }

const small = """
  ncols        3
  nrows        2
  xllcorner    450000.4
  yllcorner    -2000
  cellsize     500.000
  NODATA_value 255
  0 1.26 255
  12 -1 0.8

  """

test "a grid is read with its last row in the south" {
  scan = parse(small, noon)
  expect scan.corner == at(450_000, -2000) and scan.cell_size == 500 and scan.time == noon
  expect scan.rates == [120, none, 8, 0, 13, none]
  expect scan.weather_in(at(450_100, -1900).area()) == :heavy
  expect parse(small.replace("\n", "\r\n"), noon) == scan
}

test "a grid may be placed by the center of its first cell" {
  centered = """
    NCOLS 3
    NROWS 2
    XLLCENTER 450250.4
    YLLCENTER -1750
    CELLSIZE 500
    NODATA_VALUE 255
    0 1.26 255
    12 -1 0.8

    """
  expect parse(centered, noon) == parse(small, noon)
}

type Meters = Int where -10_000_000 <= it <= 10_000_000

test "each way of writing a header puts the grid on the same ground" (
  east: Meters,
  north: Meters,
  size: CellSize,
) {
  half = F64(size) / 2.0
  var lines: List<Text> = [
    "ncols 1",
    "nrows 1",
    if each(false, true) { "xllcenter {F64(east) + half}" } else { "xllcorner {east}" },
    if each(false, true) { "yllcenter {F64(north) + half}" } else { "yllcorner {north}" },
    "cellsize {size}",
  ]

  if each(false, true) { lines = lines.reversed().map(line => line.upper_ascii()) }
  scan = parse("{lines.join("\n")}\n0\n", noon)
  expect scan.corner == at(east, north) and scan.cell_size == size
}

test "no mark for missing data is read as a rate" {
  mark = each("255", "255.0", "-9999", "-0.01", "9999", "65535", "1e30", "nan", "NaN", "inf")
  expect parse(small.replace("0 1.26", "{mark} 1.26"), noon).rate(0, 1) is none
}

test "a file that's cut off anywhere is refused" {
  expect parse(small.bytes[..each(0..small.size)], noon) fails Problem(_)
}

test "a mistake in a grid's file is named" {
  expect parse(small.replace("cellsize     500.000\n", ""), noon) fails :missing_header("cellsize")
  expect parse(small.replace("500.000", each("0.01", "0", "x")), noon) fails :bad_header("cellsize")
  expect parse(small.replace("-2000", "1e9"), noon) fails :bad_header("yllcorner")
  expect parse(small.replace("1.26", "1,26"), noon) fails :bad_value(7)
  expect parse(small + "0\n", noon) fails :wrong_count(7, 6)
  expect parse([0xff, '\n'], noon) fails :not_text
}

test "a damaged file never panics" (position: u8, replacement: List<u8>) {
  place = Int(position) % small.size
  _ = parse(concat([small.bytes[..place], replacement, small.bytes[place + 1..]]), noon) catch _ {}
}

test "a grid's time comes from its file's name" {
  expect time_in_name("20270109T1200Z.asc") == noon
  expect time_in_name(
    each(
      "20270109T1200Z.asc.tmp",
      "20270230T1200Z.asc",
      "20270109T2400Z.asc",
      "20270109T1200.asc",
      "2027010éT120Z.asc",
      ".asc",
    )
  ) is none
}
