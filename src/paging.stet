// Splits a list that's too long for its rows into pages.

// `note` says which items these are, if they aren't all of them. It takes the last row.
pub data Page { first: Size, end: Size, note: Text? = none }

pub fn page_of(selected: Size, count: Size, rows: Size) -> Page {
  require selected < count

  claim result.first <= selected < result.end <= count

  if count <= rows { return Page { first: 0, end: count } }
  per_page = max(rows - 1, 1)
  first = selected - selected % per_page
  end = min(first + per_page, count)
  Page { first, end, note: "{first + 1}-{end} of {count}" }
}

expect page_of(2, 3, 3) == Page { first: 0, end: 3 }
expect page_of(4, 5, 3) == Page { first: 4, end: 5, note: "5-5 of 5" }
