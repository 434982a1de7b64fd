// Scales several areas of a picture in one pass over its rows, which needn't all be in memory.
//
// The total of a box of pixels comes from its four corners, where a corner's value is the total of
// all the pixels above it and to its left. So each pixel is added just once, however many areas
// it's in. Corners wrap around in a large picture, but their differences are right if a box's total
// fits.
part proofs/scaler

import ./averages { Scaling, box_total, column_total, rounded, span_start }
import ./geometry { Rect, Side }
import ./picture { Picture, channels }

// An area of a picture, and the size to scale it to.
pub data View { area: Rect, width: Side, height: Side }

// Whether the picture is this view of some rows of pixels, with each box's rounded average.
pub spec fn View.is_shown_by(self, picture: Picture, pixels: [u8], row_size: Int) -> Bool {
  scaling = Scaling { pixels, row_size, area: @area, width: @width, height: @height }
  picture.width == @width and picture.height == @height and scaling.gives(picture.pixels)
}

// A box is averaged by multiplying by 2^55 / its size, which is exact up to this many pixels.
const reciprocal_bits = 55
const max_box_size = 1 << 23

// Whether a Scaler can make this view. Only one that shrinks some 3,000 times is beyond it.
pub fn View.has_small_boxes(self) -> Bool {
  @area.width.ceil_div(@width) * @area.height.ceil_div(@height) <= max_box_size
}

// Totals run along a row in steps of 16 pixels, so that each lane keeps to one channel.
const stride = 16 * channels

// This many bytes of each row are added up at once, in registers.
const strip = 4 * stride

// The most rows whose bytes add up to a u16.
const max_band = 257

type StripTotals = [[u16; 32]; strip / 32]

inline fn add_strip(edit totals: StripTotals, bytes: [u8]) {
  require bytes.size == strip
  claim every i in 0..strip {
    totals[i / 32][i % 32] == u16.wrap((old totals)[i / 32][i % 32] + bytes[i])
  }

  for part in 0..strip / 32 {
    for lane in 0..32 { totals[part][lane] +%= u16(bytes[32 * part + lane]) }
  }
}

// Adds up each column of one strip. A row's last strip may run on into the next row, which only
// spoils totals that no corner reads.
inline fn strip_totals(
  rows: [u8],
  row_size: u32,
  count: u16,
  left: Size,
  edit padded: [u8; strip],
  band: ProofOnly<Band>,
) -> StripTotals {
  proved require band.starts(rows, row_size, count), count <= max_band, left < row_size
  claim has_columns(result, band, left, count)

  var totals = [[u16(0); 32]; strip / 32], at: Int = left
  spec var done = 0
  end = left + Int(count) * row_size
  whole_end = min(end, rows.size - strip + 1)
  while at < whole_end {
    invariant 0 <= done <= count and at == left + done * row_size
    invariant has_columns(totals, band, left, done)

    add_strip(edit totals, rows[at..at + strip])
    at += row_size
    spec done += 1
  }

  while at < end {
    invariant 0 <= done <= count and at == left + done * row_size
    invariant has_columns(totals, band, left, done)

    for i, byte in rows[at..] { padded[i] = byte }
    add_strip(edit totals, padded)
    at += row_size
    spec done += 1
  }

  totals
}

// The last `stride` totals along a row.
type Running = [[u32; 16]; channels]

// Runs along one strip, and adds its totals to the sums in `out`.
inline fn add_totals(
  edit out: [u32],
  edit running: Running,
  totals: StripTotals,
  band: ProofOnly<Band>,
  left: ProofOnly<Int>,
) {
  require out.size == strip
  proved require has_columns(totals, band, left, band.bottom - band.top),
    has_run(running, band, left, 0)
  claim has_run(running, band, left + strip, 0)
  claim every i in 0..min(strip, band.row_size - left) {
    out[i] == u32.wrap((old out)[i] + band.strided(left + i))
  }

  for part in 0..strip / 16 {
    invariant has_run(running, band, left, part)

    for lane in 0..16 {
      running[part % channels][lane] +%= u32(totals[part / 2][part % 2 * 16 + lane])
    }

    prove every lane in 0..16 {
      if left + 16 * part + lane < band.row_size {
        running[part % channels][lane] == u32.wrap(band.strided(left + 16 * part + lane))
      }
    }

    for lane in 0..16 { out[16 * part + lane] +%= running[part % channels][lane] }
  }
}

// Adds the first `count` rows to a Scaler's sums.
simd fn add_band(edit sums: [u32], rows: [u8], row_size: u32, count: u16, band: ProofOnly<Band>) {
  require count <= max_band
  proved require band.starts(rows, row_size, count), band.down_to(band.top).has_sums(sums)
  claim band.down_to(band.bottom).has_sums(sums)

  var running = [[u32(0); 16]; channels], padded = [u8(0); strip]
  for number in 0..Int(row_size).ceil_div(strip) {
    invariant every i in 0..stride + row_size {
      sums[i]
        == if i < stride + number * strip {
          u32.wrap((old sums)[i] + band.strided(i - stride))
        } else {
          (old sums)[i]
        }
    }

    left = number * strip
    totals = strip_totals(rows, row_size, count, left, edit padded, band)
    add_totals(
      edit sums[stride + left..stride + left + strip],
      edit running,
      totals,
      band,
      proof_only(left),
    )
  }

  prove every i in 0..stride + row_size {
    band.down_to(band.bottom).strided(i - stride)
      == band.down_to(band.top).strided(i - stride) + band.strided(i - stride)
  } by {
    strided_adds_up(band, i - stride)
  }
}

// A total for each channel. The fourth lane only rounds it up to a vector.
type Totals = [u32; 4]

// The total of the pixels so far that are to the left of column `x`.
inline fn corner(sums: [u32], x: u32, band: ProofOnly<Band>) -> Totals {
  proved require band.has_sums(sums), x * channels <= band.row_size
  claim is_corner(result, band, x)

  window = sums[Int(x) * channels..Int(x) * channels + stride + 4]
  var wide = [u32(0); 16], totals = [u32(0); 4]
  for lane in 0..16 {
    wide[lane] = window[lane] +% window[12 + lane] +% window[24 + lane] +% window[36 + lane]
  }

  for lane in 0..4 {
    totals[lane] = wide[lane] +% wide[3 + lane] +% wide[6 + lane] +% wide[9 + lane]
  }

  prove every channel in 0..channels {
    totals[channel] == u32.wrap(window_total(sums, x * channels + channel))
  }

  prove every channel in 0..channels { totals[channel] == u32.wrap(band.box(channel, 0, x)) } by {
    window_has_corner(band, sums, x, channel)
  }

  totals
}

inline fn difference(a: Totals, b: Totals) -> Totals {
  claim every lane in 0..4 { result[lane] == a[lane] -% b[lane] }

  var totals = [u32(0); 4]
  for lane in 0..4 { totals[lane] = a[lane] -% b[lane] }
  totals
}

// Divides by one number of pixels, rounding to the nearest.
type Averager { half: u64, reciprocal: u64, count: ProofOnly<Int> }
  claim @count > 0
    and @half == @count / 2
    and @reciprocal == (1 << reciprocal_bits).ceil_div(@count)

fn Averager.new(count: Int) -> Averager {
  require count > 0
  claim result.count == count

  reciprocal = u64((1 << reciprocal_bits).ceil_div(count))
  Averager { half: u64(count / 2), reciprocal, count: proof_only(count) }
}

inline fn Averager.average(self, total: u32) -> u8 {
  proved require @count <= max_box_size, total <= 255 * @count
  claim never panics
  claim result == rounded(total, @count)

  proof reciprocal_is_exact(total + @half, @count, @reciprocal)
  u8(((u64(total) + @half) * @reciprocal) >> reciprocal_bits)
}

// A column of boxes, with its total down to the last edge between two rows of them.
type Column { right: u32, above: Totals = [0; 4] }

// A view that's being made. A side that has to grow keeps its old size until the end.
type Draft {
  view: View,
  height: Side,
  columns: List<Column>,
  pixels: List<u8>,
  edges_passed: Size = 0,
  next_edge: Int,  // the row where its next boxes start or end
}
  claim @height == min(@view.height, @view.area.height) and @edges_passed <= @height + 1
  claim are_columns_of(shrinking(@view, [], 0), @columns)
    and @pixels.size == @columns.size * @height * channels
  claim @next_edge
    == if @edges_passed > @height {
      Int.max_value()
    } else {
      @view.area.y + span_start(@edges_passed, @view.area.height, @height)
    }

fn Draft.new(view: View) -> Draft {
  claim result.view == view and result.edges_passed == 0

  area = view.area
  (width, height) = (min(view.width, area.width), min(view.height, area.height))
  Draft {
    view,
    height,
    columns: List.filled_by(width, x => Column {
      right: u32(area.x + (x + 1) * area.width / width),
    }),
    pixels: List.filled(width * height * channels, 0),
    next_edge: area.y,
  }
}

// Averages a row of boxes that are `height` high. Each is `narrow` wide, or one more.
simd fn average_boxes(
  sums: [u32],
  first_left: u32,
  narrow: Side,
  height: Side,
  edit columns: [Column],
  edit pixels: [u8],
  scaling: ProofOnly<Scaling>,
  y: ProofOnly<Int>,
) {
  require pixels.size == columns.size * channels
  proved require can_make(scaling),
    0 <= y < scaling.height,
    rows_above(scaling, scaling.bottom(y)).has_sums(sums)
  proved require first_left == scaling.area.x, narrow == scaling.area.width / scaling.width
  proved require height == scaling.bottom(y) - scaling.top(y)
  proved require are_columns_of(scaling, columns),
    every x, column in columns { column.is_down_to(scaling, x, scaling.top(y)) }
  claim are_columns_of(scaling, columns)
    and every x, column in columns { column.is_down_to(scaling, x, scaling.bottom(y)) }
  claim every i, byte in pixels { byte == scaling.byte(i / channels, y, i % channels) }

  spec band = rows_above(scaling, scaling.bottom(y))
  averagers = [Averager.new(narrow * height), Averager.new((narrow + 1) * height)]
  var left = first_left, left_corner = corner(sums, first_left, proof_only(band))
  for x in 0..columns.size {
    invariant left == scaling.left(x) and is_corner(left_corner, band, left)
    invariant are_columns_of(scaling, columns)
    invariant every i in 0..x * channels {
      pixels[i] == scaling.byte(i / channels, y, i % channels)
    }

    edit column = columns[x]
    proof box_fits(scaling, x, y)
    right_corner = corner(sums, column.right, proof_only(band))
    below = difference(right_corner, left_corner)
    box = difference(below, column.above)
    proof corners_give_column(band, left, column.right, left_corner, right_corner)
    proof columns_give_box(scaling, x, y, column.above, below, box)
    averager = averagers[Int(Int(column.right) - left > narrow)]
    prove averager.count == scaling.box_size(x, y)
    for channel in 0..channels {
      pixels[x * channels + channel] = averager.average(box[channel])
    }

    column.above = below
    (left, left_corner) = (column.right, right_corner)
  }
}

// Notes what's above an area, which its first row of boxes has to leave out.
simd fn start_columns(
  sums: [u32],
  first_left: u32,
  edit columns: [Column],
  scaling: ProofOnly<Scaling>,
) {
  proved require can_make(scaling), rows_above(scaling, scaling.area.y).has_sums(sums)
  proved require first_left == scaling.area.x, are_columns_of(scaling, columns)
  claim are_columns_of(scaling, columns)
    and every x, column in columns { column.is_down_to(scaling, x, scaling.area.y) }

  spec band = rows_above(scaling, scaling.area.y)
  var left_corner = corner(sums, first_left, proof_only(band))
  for x, edit column in columns {
    right_corner = corner(sums, column.right, proof_only(band))
    proof corners_give_column(band, scaling.left(x), column.right, left_corner, right_corner)
    column.above = difference(right_corner, left_corner)
    left_corner = right_corner
  }
}

fn Draft.edge(self, index: Int) -> Int { @view.area.y + index * @view.area.height / @height }

fn Draft.pass_edge(edit self, sums: [u32], band: ProofOnly<Band>) {
  proved require @edges_passed <= @height, @next_edge == band.bottom, band.top == 0
  proved require @follows(band), band.has_sums(sums)
  claim @next_edge > old @next_edge and @view == old @view and @follows(band)

  area = @view.area
  spec scaling = shrinking(@view, band.pixels, band.row_size)
  proof averages.shrinking_shares_out(@edges_passed, area.height, @height)
  if @edges_passed == 0 {
    start_columns(sums, u32(area.x), edit @columns, proof_only(scaling))
  } else {
    y = @edges_passed - 1
    (narrow, height) = (area.width / @columns.size, @next_edge - @edge(y))
    edit row = @pixels.chunk(y, @columns.size * channels)
    average_boxes(
      sums,
      u32(area.x),
      narrow,
      height,
      edit @columns,
      edit row,
      proof_only(scaling),
      proof_only(y),
    )
    proof row_is_at(scaling, y, row)
  }

  @next_edge = if @edges_passed == @height { Int.max_value() } else { @edge(@edges_passed + 1) }
  @edges_passed += 1
}

fn Draft.finish(take self, band: ProofOnly<Band>) -> Picture {
  require @edges_passed > @height
  proved require @follows(band)
  claim (old @view).is_shown_by(result, band.pixels, band.row_size)

  spec view = @view
  shrunk = Picture { width: @columns.size, height: @height, pixels: take @pixels }
  if shrunk.width == @view.width and shrunk.height == @view.height { return shrunk }
  proof growing_finishes(view, band.pixels, band.row_size, shrunk)
  shrunk.scaled(shrunk.bounds(), @view.width, @view.height)
}

pub type Scaler {
  pub readonly row_size: u32,
  rows_added: Size = 0,

  // After `stride` zeros, this has a sum for each byte of a row: that of its column so far, and of
  // every column that's a multiple of `stride` to its left.
  sums: List<u32>,
  drafts: List<Draft>,
  pub readonly pixels: ProofOnly<List<u8>> = proof_only([]),  // the rows so far
}
  claim @row_size > 0 and @pixels.size == @rows_added * @row_size
  claim Band { pixels: @pixels, row_size: @row_size, top: 0, bottom: @rows_added }.has_sums(@sums)
  claim every draft in @drafts {
    draft.follows(Band { pixels: @pixels, row_size: @row_size, top: 0, bottom: @rows_added })
  }

pub spec fn Scaler.views(self) -> [View] { @drafts.map(draft => draft.view) }

pub fn Scaler.new(width: Side, views: [View]) -> Scaler {
  require views.all(view => view.has_small_boxes() and view.area.right() <= width)
  claim result.views() == views and result.pixels.is_empty() and result.row_size == width * channels

  row_size = width * channels
  spec no_rows = Band { pixels: [], row_size, top: 0, bottom: 0 }
  prove every i in -stride..row_size { no_rows.strided(i) == 0 } by {
    strided_starts_at_zero(no_rows, i)
  }

  Scaler {
    row_size: u32(row_size),
    sums: List.filled(stride + row_size.round_up(strip) + 4, 0),
    drafts: views.map(view => Draft.new(view)),
  }
}

// Deals with the drafts that have an edge at `row`. Returns how many rows can be added before the
// next edge, up to `most`.
inline fn pass_edges(
  edit drafts: [Draft],
  sums: [u32],
  row: Size,
  most: Size,
  band: ProofOnly<Band>,
) -> Size {
  proved require band.top == 0, band.bottom == row, band.has_sums(sums)
  proved require every draft in drafts { draft.follows(band) }
  claim min(most, 1) <= result <= most
  claim all_follow(drafts, old drafts, band.down_to(row + result))

  var count = most
  for i, edit draft in drafts {
    invariant all_follow(drafts, old drafts, band) and min(most, 1) <= count <= most
    invariant every j in 0..i { row + count <= drafts[j].next_edge }

    if draft.next_edge == row { draft.pass_edge(sums, band) }
    count = min(count, draft.next_edge - row)
  }

  count
}

// Takes the picture's next rows.
pub fn Scaler.add_rows(edit self, rows: [u8]) {
  require rows.size % @row_size == 0
  claim @pixels == (old @pixels) + rows and @views() == (old self).views()

  spec before = Band { pixels: @pixels, row_size: @row_size, top: 0, bottom: @rows_added }
  spec pixels = @pixels + rows
  prove every draft in @drafts { draft.follows(before.followed_by(rows)) } by {
    draft_stays(before, rows, draft)
  }

  var at: Size = 0
  loop {
    invariant at <= rows.size and old @pixels.size + at == @rows_added * @row_size

    spec so_far = Band { pixels, row_size: @row_size, top: 0, bottom: @rows_added }
    most = min((rows.size - at) / @row_size, max_band)
    count = pass_edges(edit @drafts, @sums, @rows_added, most, proof_only(so_far))
    if count == 0 { break }
    spec band = Band { pixels, row_size: @row_size, top: @rows_added, bottom: @rows_added + count }
    add_band(edit @sums, rows[at..], @row_size, u16(count), proof_only(band))
    at += count * @row_size
    @rows_added += count
  }

  @pixels = proof_only(pixels)
}

// Returns a picture for each view, once all their rows have been added.
pub fn Scaler.finish(take self) -> List<Picture> {
  claim are_shown((old self).views(), result, old @pixels, old @row_size)

  spec band = Band { pixels: @pixels, row_size: @row_size, top: 0, bottom: @rows_added }
  var pictures = List<Picture>()
  for draft in take @drafts { pictures.push(draft.finish(proof_only(band))) }
  pictures
}

pub spec fn are_shown(views: [View], pictures: [Picture], pixels: [u8], row_size: Int) -> Bool {
  pictures.size == views.size
    and every i, view in views { view.is_shown_by(pictures[i], pixels, row_size) }
}

// Makes views of a picture that's all in memory.
pub fn scale(picture: Picture, views: [View]) -> List<Picture> {
  claim are_shown(views, result, picture.pixels, picture.width * channels)

  if not views.all(view => view.has_small_boxes()) {
    return views.map(view => picture.scaled(view.area, view.width, view.height))
  }

  // allow(slow-guard): there are only a few views.
  var scaler = Scaler.new(picture.width, views)
  scaler.add_rows(picture.pixels)
  scaler.finish()
}
