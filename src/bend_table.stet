// Lays out the table of bends, which is read down each column.
import markup
import ./geometry { Flat }
import ./svg

const entry_size = 3.5
const row_height = 5.0
const column_gap = 4.0

pub type BendTable { columns: List<List<Text>>, column_step: F64 }

// Uses as many columns as fit in `width`.
pub fn BendTable.new(entries: [Text], width: F64) -> BendTable {
  // Reading down each column gives every entry once, in order.
  claim result.columns.flat_map(column => column) == entries

  (count, column_step) = fit_columns(entries, width)
  BendTable { columns: into_columns(entries, count), column_step }
}

// Divides the table among pages. The first has room for `first_height`, and the rest for `height`.
pub fn BendTable.paged(
  entries: [Text],
  width: F64,
  first_height: F64,
  height: F64,
) -> List<BendTable> {
  // Reading each page in turn gives every entry once, in order.
  claim result.flat_map(page => page.columns.flat_map(column => column)) == entries

  (count, column_step) = fit_columns(entries, width)
  var pages = List<BendTable>(), start = 0
  while start < entries.size {
    rows = whole_times(row_height, if start == 0 { first_height } else { height })
    end = min(start + rows * count, entries.size)
    pages.push(BendTable { columns: into_columns(entries[start..end], count), column_step })
    start = end
  }

  pages
}

// Returns how many columns fit in `width`, and how far it is from one to the next.
fn fit_columns(entries: [Text], width: F64) -> (Int, F64) {
  longest = entries.max_by(entry => svg.width_per_size(entry)) else panic("a piece has bends")
  column_step = entry_size * svg.width_per_size(longest) + column_gap
  (whole_times(column_step, width + column_gap), column_step)
}

fn whole_times(step: F64, room: F64) -> Int {
  (room / step).floor().to_int(low: 1) else panic("a page has room for an entry")
}

// The first columns each take one of the entries that are left over.
fn into_columns(entries: [Text], count: Int) -> List<List<Text>> {
  require count > 0
  claim result.flat_map(column => column) == entries

  // The page is made tall enough for the first column, so no other may be longer.
  claim every column in result { column.size <= result[0].size }

  spec rows = entries.size.ceil_div(count)
  var columns = List<List<Text>>(), start = 0
  for i in 0..count {
    invariant 0 <= start <= entries.size and columns.flat_map(column => column) == entries[..start]
    invariant entries.size - start <= (count - i) * rows
    invariant columns.size == i and (i == 0 or columns[0].size == rows)

    end = start + (entries.size - start).ceil_div(count - i)
    columns.push(copy entries[start..end])
    start = end
  }

  columns
}

pub fn BendTable.height(self) -> F64 { row_height * F64(@columns[0].size) }

pub fn BendTable.draw(self, top_left: Flat) -> Html {
  var texts: Html = ""
  for i, column in @columns {
    for row, entry in column {
      start = Flat { x: F64(i) * @column_step, y: F64(row) * row_height + entry_size }
      texts.add(svg.text(entry, top_left + start, entry_size))
    }
  }

  texts
}

expect into_columns(["a", "b", "c", "d"], 3) == [["a", "b"], ["c"], ["d"]]

// Ten characters take 21.7 mm, so two columns and their gap take 47.4.
test "another column is used as soon as it fits" {
  entries: List<Text> = ["1", "0123456789", "3"]
  expect BendTable(entries, 47.3).height() == 15.0
  expect BendTable(entries, 47.5).height() == 10.0
  expect BendTable(entries, 900.0).height() == 5.0
}

test "a page is filled before the next is begun, and none is empty" {
  (count, heights): (Int, List<F64>) =
    each((1, [5.0]), (4, [10.0]), (5, [10.0, 5.0]), (11, [10.0, 15.0, 5.0]))
  entries = List.filled_by(count, i => i.zero_pad(10))
  expect BendTable.paged(entries, 47.5, 14.9, 15.0).map(page => page.height()) == heights
}
