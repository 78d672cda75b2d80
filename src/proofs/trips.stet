// Why each pass of a trip follows the model's climb, in every lane whose statement can be printed.
part of backward

// These three say what the vector steps do.
spec fn are_lowered(now: Lanes, was: Lanes, rise: Lanes) -> Bool {
  every lane in 0..lane_count { now[lane] == max(was[lane] - rise[lane], 0) }
}

spec fn have_room(now: Lanes, was: Lanes, room: Lanes, foot: Lanes, top: Lanes) -> Bool {
  every lane in 0..lane_count {
    now[lane] == if top[lane] > was[lane] { foot[lane] +% room[lane] } else { was[lane] }
  }
}

spec fn are_counted(now: Lanes, was: Lanes, ceiling: Lanes, room: Lanes, has_begun: u32) -> Bool {
  every lane in 0..lane_count {
    now[lane]
      == if has_bit32(has_begun, lane) and ceiling[lane] >= room[lane] {
        was[lane] +% 1
      } else {
        was[lane]
      }
  }
}

spec fn Trip.has_rooms(self, rooms: [Lanes], count: Int) -> Bool {
  count <= rooms.size and every pass in 0..count {
    every lane in 0..lane_count { rooms[pass][lane] == @room(pass) }
  }
}

spec fn ceiling_of(climb: Climb, row: Int, base_rows: Int) -> Int {
  max(climb.depth(base_rows) - climb.open_foot(row) + climb.room, 0)
}

spec fn Ascent.has_ceilings(self, ceilings: [Lanes], row: Int, base_rows: Int) -> Bool {
  @batch.galleys.size == lane_count and every pass in 0..ceilings.size {
    every lane, galley in @batch.galleys {
      if @trip.climb(galley, pass).is_printable() {
        ceilings[pass][lane] == ceiling_of(@trip.climb(galley, pass), row, base_rows)
      }
    }
  }
}

spec fn Ascent.has_pages(self, pages: [Lanes], row: Int) -> Bool {
  @batch.galleys.size == lane_count and every pass in 0..pages.size {
    every lane, galley in @batch.galleys {
      if @trip.climb(galley, pass).is_printable() {
        pages[pass][lane] == @trip.climb(galley, pass).pages(row)
      }
    }
  }
}

proof fn ascent_begins(ascent: Ascent, rooms: [Lanes], pages: [Lanes], to: Int) {
  spec trip = ascent.trip
  spec rows = ascent.batch.row_count

  require ascent.is_ready(), ascent.fits_last_pages(to), to >= 0, trip.has_rooms(rooms, rooms.size)
  require pages.size == rooms.size,
    every lanes in pages {
      every lane in 0..lane_count { lanes[lane] == 1 }
    }

  claim ascent.has_ceilings(rooms, to, rows)
    and ascent.has_pages(pages, to)
    and ascent.is_in_reach(to, rows)

  stride_is_in_reach(ascent, rows, rows)
  prove every pass in 0..rooms.size {
    every galley in ascent.batch.galleys {
      if trip.climb(galley, pass).is_printable() {
        trip.climb(galley, pass).pages(to) == 1
          and ceiling_of(trip.climb(galley, pass), to, rows) == trip.room(pass)
      }
    }
  } by {
    climbs.stride_opens_one_page(trip.climb(galley, pass), to, rows)
  }
}

proof fn base_is_raised(
  ascent: Ascent,
  row: Int,
  base_rows: Int,
  rise: Lanes,
  was: [Lanes],
  now: [Lanes],
) {
  spec trip = ascent.trip

  require ascent.is_in_reach(row, base_rows), ascent.has_ceilings(was, row, base_rows)
  require every lane, galley in ascent.batch.galleys {
    if galley.is_statement() {
      rise[lane] == wrapped(
        galley.depth(trip.padding, trip.gap, base_rows) - galley.depth(trip.padding, trip.gap, row)
      )
    }
  }

  require now.size == was.size,
    every pass in 0..now.size { are_lowered(now[pass], was[pass], rise) }

  claim ascent.has_ceilings(now, row, row)
}

proof fn row_is_placed(
  ascent: Ascent,
  row: Int,
  below: Int,
  base: Lanes,
  foot: Lanes,
  top: Lanes,
  rooms: [Lanes],
  was: [Lanes],
  now: [Lanes],
) {
  spec trip = ascent.trip

  require ascent.is_ready(), 0 <= row < below <= min(row + ascent.stride, ascent.batch.row_count)
  require ascent.is_base(base, below), ascent.has_ceilings(was, row + 1, below)
  require every lane in 0..lane_count {
    foot[lane] == base[lane] -% ascent.foot(row, lane)
      and top[lane] == base[lane] -% ascent.top(row, lane)
  }

  require now.size == was.size, trip.has_rooms(rooms, now.size)
  require every pass in 0..now.size { have_room(now[pass], was[pass], rooms[pass], foot, top) }

  claim ascent.has_ceilings(now, row, below)

  stride_is_in_reach(ascent, row, below)
  gaps_are_added(ascent, row)
  prove every pass in 0..now.size {
    every lane, galley in ascent.batch.galleys {
      if trip.climb(galley, pass).is_printable() {
        now[pass][lane] == ceiling_of(trip.climb(galley, pass), row, below)
      }
    }
  } by {
    spec climb = trip.climb(galley, pass)
    galleys.depths_rise(galley, trip.padding, trip.gap, row + 1, below)
    prove climb.height(row, below) <= climb.room
    difference_survives(
      climb.depth(below),
      galley.top(trip.padding, trip.gap, row + 1),
      base[lane],
      ascent.top(row, lane),
    )
    ceiling_rises(climb, row, below)
  }
}

proof fn ceiling_rises(climb: Climb, row: Int, below: Int) {
  spec was = ceiling_of(climb, row + 1, below)

  require climb.is_printable(), 0 <= row < below

  claim ceiling_of(climb, row, below)
    == if climb.height(row, below) > was {
      climb.depth(below) - climb.depth(row + 1) + climb.room
    } else {
      was
    }
}

proof fn stride_is_counted(
  ascent: Ascent,
  above: Int,
  below: Int,
  has_begun: u32,
  rooms: [Lanes],
  ceilings: [Lanes],
  was: [Lanes],
  now: [Lanes],
) {
  spec trip = ascent.trip

  require ascent.is_ready(), ascent.is_in_reach(above, below)
  require ascent.has_ceilings(ceilings, above, below), ascent.has_pages(was, below)
  require every lane, galley in ascent.batch.galleys {
    has_bit32(has_begun, lane) == galley.has_row(below)
  }

  require now.size == was.size, now.size == ceilings.size, trip.has_rooms(rooms, now.size)
  require every pass in 0..now.size {
    are_counted(now[pass], was[pass], ceilings[pass], rooms[pass], has_begun)
  }

  claim ascent.has_pages(now, above)

  prove every pass in 0..now.size {
    every lane, galley in ascent.batch.galleys {
      if trip.climb(galley, pass).is_printable() {
        now[pass][lane] == trip.climb(galley, pass).pages(above)
      }
    }
  } by {
    spec climb = trip.climb(galley, pass)
    climbs.stride_opens_one_page(climb, above, below)
  }
}

// Says that each statement takes this many pages, or one more if the first is shorter than it
// needs.
spec fn is_outcome(count: Lanes, needed: Lanes, geometries: [Geometry], by_lane: [Galley]) -> Bool {
  by_lane.size == lane_count and every geometry in geometries {
    every lane, galley in by_lane {
      if galley.is_statement() {
        galley.page_count(geometry) == count[lane] + Int(needed[lane] > geometry.first_page)
      }
    }
  }
}

proof fn ascent_ends(
  ascent: Ascent,
  pass: Int,
  row: Int,
  base_rows: Int,
  base: Lanes,
  ceilings: [Lanes],
  pages: [Lanes],
  count: Lanes,
  needed: Lanes,
) {
  spec trip = ascent.trip

  require ascent.is_ready(), 0 <= pass < min(trip.passes.size, min(ceilings.size, pages.size))
  require row >= 0, row < base_rows or base_rows == ascent.batch.row_count
  require ascent.fits_first_pages(row), ascent.is_base(base, base_rows)
  require ascent.has_ceilings(ceilings, row, base_rows), ascent.has_pages(pages, row)
  require every lane in 0..lane_count {
    if ascent.depths.least_room[lane] <= trip.room(pass) {
      count[lane] == pages[pass][lane]
        and needed[lane] == wrapped(base[lane] - trip.gap + trip.room(pass) - ceilings[pass][lane])
    } else {
      count[lane] == 0 and needed[lane] == 0
    }
  }

  claim is_outcome(count, needed, trip.passes[pass].geometries, ascent.batch.galleys)

  prove every geometry in trip.passes[pass].geometries {
    every lane, galley in ascent.batch.galleys {
      if galley.is_statement() {
        galley.page_count(geometry) == count[lane] + Int(needed[lane] > geometry.first_page)
      }
    }
  } by {
    spec climb = trip.climb(galley, pass)
    climbs.refuses_the_same(galley, geometry)
    if climb.is_printable() {
      climbs.counts_the_same(galley, geometry, row)
      open_foot_is_found(climb, row, base_rows)
    }
  }
}

proof fn open_foot_is_found(climb: Climb, row: Int, base_rows: Int) {
  spec galley = climb.galley

  require climb.is_printable(), row >= 0, row < base_rows or base_rows >= galley.rows.size

  claim climb.open_foot(row)
    == climb.depth(base_rows) + climb.room - ceiling_of(climb, row, base_rows)
  claim climb.gap <= climb.open_foot(row) <= climb.depth(row) + climb.gap + climb.room

  climbs.open_page_fits(climb, row)
}

// Says that this many passes' slots have been set, and that the slots before them are as they were.
spec fn Trip.has_counted(
  self,
  done: Int,
  batch: Batch,
  counts: PageCounts,
  was: PageCounts,
) -> Bool {
  done <= @passes.size and counts.keeps_slots(@first_slot, was) and every pass in 0..done {
    counts.has_slot(@first_slot + pass, @passes[pass].geometries, batch.galleys)
  }
}

spec fn slot_after(trips: [Trip], count: Int, first_slot: Int) -> Int {
  if trips.get(count - 1) is some(last) { last.first_slot + last.passes.size } else { first_slot }
}

spec fn Trip.is_for(self, slots: [List<Geometry>]) -> Bool {
  @first_slot + @passes.size <= slots.size
    and every slot in @first_slot..@first_slot + @passes.size {
      slots[slot] == @passes[slot - @first_slot].geometries
    }
}
