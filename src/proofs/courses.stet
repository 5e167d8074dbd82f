part of courses

// Whether any cell that the area touches has rain that takes this course.
spec fn Courses.has_rain_on(self, course: Int, area: Area) -> Bool {
  any row in @scan.row_of(area.south)..=@scan.row_of(area.north) {
    any column in @scan.column_of(area.west)..=@scan.column_of(area.east) {
      @is_rain_on(course, column, row)
    }
  }
}

spec fn Courses.is_rain_on(self, course: Int, column: Int, row: Int) -> Bool {
  is_wet_cell(@scan.value, column, row)
    and @shares.course_of(@scan.value, column, row) returns _
    and @shares.course_of(@scan.value, column, row) == course
}

// Whether the radar measured all the ground that any course brings to the area.
pub spec fn Courses.has_seen_sources(self, area: Area, start: Duration, end: Duration) -> Bool {
  every course in 0..@motions.size {
    if @source(course, area, start, end) returns from { is_seen(@scan.value, from) }
  }
}

// Whether the rain in the first `columns` of a row is inside its course's rectangle.
spec fn is_in_extents(
  extents: [Block?],
  shares: Shares,
  scan: Grid,
  row: Int,
  columns: Int,
) -> Bool {
  every column in 0..columns {
    if is_wet_cell(scan, column, row) {
      shares.course_of(scan, column, row) returns _
        and extents.get(shares.course_of(scan, column, row)) is some(some(cells))
        and cells.west <= column <= cells.east
        and cells.south <= row <= cells.north
    }
  }
}

// Whether `marks` is unseen in just the cells where `scan` is.
spec fn is_coverage(marks: Grid, scan: Grid) -> Bool {
  grid.has_same_layout(marks, scan) and every index in 0..scan.rates.size {
    (marks.rates.get(index) is some(none)) == (scan.rates[index] is none)
  }
}
