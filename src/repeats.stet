// Tells when a feed is stuck. A grid is a repeat if every cell is the same as in the grid before
// it, and it has a large blob of rain.
import ./echoes
import ./grid { Grid }

// A clear sky, a few masts or a hilltop may well look the same twice. A blob of more cells doesn't.
const max_unchanging_cells = 20

// A grid as the feed sent it. Its blobs are only measured once, since that's slow.
pub type Delivery { scan: Frozen<Grid>, has_large_blob: Bool }

pub fn Delivery.of(take scan: Grid) -> Delivery {
  has_large_blob = echoes.blob_sizes(scan).any(size => size > max_unchanging_cells)
  Delivery { scan: Frozen.of(scan), has_large_blob }
}

fn Delivery.is_repeated_by(self, next: Grid) -> Bool {
  scan = @scan.value
  @has_large_blob
    and (scan.corner, scan.cell_size, scan.columns) == (next.corner, next.cell_size, next.columns)
    and scan.rates == next.rates
}

// The grids that a feed has sent, from the newest back. The oldest is taken for an original, until
// the one before it is added.
pub type Feed { newest_first: List<Entry> = [] }

type Entry { scan: Frozen<Grid>, is_repeat: Bool }

pub fn Feed.empty() -> Feed { Feed {} }

pub fn Feed.add_earlier(edit self, earlier: Delivery) {
  if edit @newest_first.last() is some(next) {
    next.is_repeat = earlier.is_repeated_by(next.scan.value)
  }

  @newest_first.push(Entry { scan: earlier.scan, is_repeat: false })
}

// Whether the newest grid is a repeat.
pub fn Feed.is_repeating(self) -> Bool { @newest_first.first()?.is_repeat else false }

// Returns the time of the newest grid that isn't a repeat.
pub fn Feed.newest_time(self) -> Moment? {
  @newest_first.first_where(entry => not entry.is_repeat)?.scan.time
}

// Returns the grids that aren't repeats, from oldest to newest.
pub fn Feed.originals(self) -> List<Frozen<Grid>> {
  @newest_first.filter(entry => not entry.is_repeat).map(entry => entry.scan).reversed()
}
