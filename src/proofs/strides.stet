// Why a stride's rows fit on a page, and so why depths that are compared never wrap past each
// other.
part of backward

// All that stays the same during one trip up a batch.
spec data Ascent { trip: Trip, batch: Batch, depths: Depths, stride: Int }

spec fn Trip.room(self, pass: Int) -> Int {
  claim @passes[0].later_pages <= result
    and @least_first_page <= result
    and 2 * (result + @gap) < lane_values

  chosen = @passes[max(0, min(pass, @passes.size - 1))]
  prove can_count(chosen.geometries[0])
  chosen.later_pages
}

spec fn Trip.climb(self, galley: Galley, pass: Int) -> Climb {
  Climb { galley, padding: @padding, gap: @gap, room: @room(pass) }
}

// Says that the statement can be printed under some geometry of this family that `can_count`
// allows.
spec fn Trip.may_print(self, galley: Galley) -> Bool {
  galley.is_statement() and 2 * (galley.least_room(@padding) + @gap) < lane_values
}

spec fn is_stride(stride: Int, trip: Trip, batch: Batch, depths: Depths) -> Bool {
  row = batch.tallest_row + trip.padding + trip.gap
  stride == 1
    or (stride > 1 and depths.room_for_all + (stride - 1) * row <= trip.passes[0].later_pages)
}

spec fn Ascent.is_ready(self) -> Bool {
  @batch.is_all_in_view()
    and @depths.are_for(@batch, @trip.padding)
    and is_stride(@stride, @trip, @batch, @depths)
}

// Says that these are the depths after this many rows.
spec fn Ascent.is_base(self, base: Lanes, count: Int) -> Bool {
  @batch.galleys.size == lane_count and every lane, galley in @batch.galleys {
    if galley.is_statement() {
      base[lane] == wrapped(galley.depth(@trip.padding, @trip.gap, count))
    }
  }
}

spec fn Trip.fits_last_pages(self, batch: Batch, from: Int) -> Bool {
  from == batch.row_count
    or (from < batch.row_count and every galley in batch.galleys {
      if @may_print(galley) { @climb(galley, 0).height(from, batch.row_count) <= @room(0) }
    })
}

spec fn Ascent.fits_last_pages(self, from: Int) -> Bool { @trip.fits_last_pages(@batch, from) }

spec fn Ascent.fits_first_pages(self, count: Int) -> Bool {
  every galley in @batch.galleys {
    if @trip.may_print(galley) {
      galley.depth(@trip.padding, @trip.gap, count) <= @trip.least_first_page + @trip.gap
    }
  }
}

// Says that these rows fit on any of the trip's later pages that their statement can be printed on.
spec fn Ascent.is_in_reach(self, from: Int, to: Int) -> Bool {
  0 <= from <= to and every galley in @batch.galleys {
    if @trip.may_print(galley) {
      @trip.climb(galley, 0).height(from, to)
        <= max(@trip.room(0), galley.least_room(@trip.padding))
    }
  }
}

proof fn gaps_add_up(galley: Galley, padding: Padding, gap: Room, count: Int) {
  claim galley.depth(padding, gap, count)
    == galley.depth(padding, 0, count) + sections_in(galley, count) * gap
}

spec fn Ascent.foot(self, row: Int, lane: Lane) -> u16 {
  if not (0 <= row < min(@depths.feet.size, @depths.sections.size)) { return 0 }
  gapped(@depths.feet[row][lane], @depths.sections[row][lane], @trip.gap)
}

spec fn Ascent.top(self, row: Int, lane: Lane) -> u16 {
  if not (0 <= row < min(@depths.tops.size, @depths.sections.size)) { return 0 }
  gapped(@depths.tops[row][lane], @depths.sections[row][lane], @trip.gap)
}

proof fn gaps_are_added(ascent: Ascent, row: Int) {
  spec padding = ascent.trip.padding
  spec gap = ascent.trip.gap

  require ascent.is_ready(), 0 <= row < ascent.batch.row_count

  claim every lane, galley in ascent.batch.galleys {
    if galley.is_statement() {
      ascent.foot(row, lane) == wrapped(galley.depth(padding, gap, row + 1))
        and (galley.least_room(padding) >= lane_values
          or ascent.top(row, lane) == wrapped(galley.top(padding, gap, row + 1)))
    }
  } by {
    galleys.least_room_is_enough(galley, padding, row + 1)
    gaps_add_up(galley, padding, gap, row + 1)
  }
}

proof fn rows_are_short(
  galley: Galley,
  padding: Padding,
  gap: Room,
  tallest: u16,
  from: Int,
  to: Int,
) {
  require galley.has_no_row_over(tallest), from <= to
  decreases to - from

  claim galley.depth(padding, gap, to) - galley.depth(padding, gap, from)
    <= (to - from) * (tallest + padding + gap)

  if from < to { rows_are_short(galley, padding, gap, tallest, from, to - 1) }
}

proof fn stride_is_in_reach(ascent: Ascent, from: Int, to: Int) {
  spec trip = ascent.trip

  require ascent.is_ready(), 0 <= from <= to <= from + ascent.stride

  claim ascent.is_in_reach(from, to)

  prove every lane, galley in ascent.batch.galleys {
    if galley.is_statement() {
      trip.climb(galley, 0).height(from, to) <= max(trip.room(0), galley.least_room(trip.padding))
    }
  } by {
    prove saturated(galley.least_room(trip.padding)) == ascent.depths.least_room[lane]
    galleys.least_room_is_enough(galley, trip.padding, from + 1)
    rows_are_short(
      galley,
      trip.padding,
      trip.gap,
      ascent.batch.tallest_row,
      from + 1,
      from + ascent.stride,
    )
  }
}

// Two depths that are less than 2^16 apart have the same difference when they wrap.
proof fn difference_survives(lower: Int, upper: Int, a: u16, b: u16) {
  require a == wrapped(lower), b == wrapped(upper), 0 <= lower - upper < lane_values

  claim a -% b == lower - upper
}

proof fn hop_up_is_safe(ascent: Ascent, end: Lanes, from: Int, to: Int) {
  spec trip = ascent.trip
  spec rows = ascent.batch.row_count

  require ascent.is_ready(), ascent.is_base(end, rows), ascent.fits_last_pages(to)
  require 0 <= from < to <= from + ascent.stride
  require every lane in 0..lane_count { end[lane] -% ascent.top(from, lane) <= trip.room(0) }

  claim ascent.fits_last_pages(from)

  stride_is_in_reach(ascent, from, to)
  gaps_are_added(ascent, from)
  prove every lane, galley in ascent.batch.galleys {
    if trip.may_print(galley) { trip.climb(galley, 0).height(from, rows) <= trip.room(0) }
  } by {
    prove galley.top(trip.padding, trip.gap, to + 1)
      <= galley.depth(trip.padding, trip.gap, to) + trip.gap
    difference_survives(
      galley.depth(trip.padding, trip.gap, rows),
      galley.top(trip.padding, trip.gap, from + 1),
      end[lane],
      ascent.top(from, lane),
    )
  }
}

proof fn hop_down_is_safe(ascent: Ascent, from: Int, to: Int) {
  spec trip = ascent.trip
  spec first_foot = trip.least_first_page + trip.gap

  require ascent.is_ready(), ascent.fits_first_pages(from)
  require 0 <= from < to <= from + ascent.stride, to <= ascent.batch.row_count
  require every lane in 0..lane_count { ascent.foot(to - 1, lane) <= first_foot }

  claim ascent.fits_first_pages(to)

  stride_is_in_reach(ascent, from, to)
  gaps_are_added(ascent, to - 1)
  prove every lane, galley in ascent.batch.galleys {
    if trip.may_print(galley) { galley.depth(trip.padding, trip.gap, to) <= first_foot }
  } by {
    prove galley.top(trip.padding, trip.gap, from + 1)
      <= galley.depth(trip.padding, trip.gap, from) + trip.gap
    prove galley.depth(trip.padding, trip.gap, to) == ascent.foot(to - 1, lane)
  }
}
