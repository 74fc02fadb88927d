// What's kept of a hunt between sittings. The piece isn't, since its number gives its notes.
import ./camera { Camera }
import ./cursor { Cursor }
import ./hunt {
  charges_no_pair_twice, costs_less_only_at_zero, earned, earned_by, had_earned, total_points,
}
import ./miss { Miss, full_cost, lost_on, total_cost }
import ./piece { Note, Piece, Voice, total_ticks }
import ./sighting { Sighting }

pub data Place { cursor: Cursor, own_voice: Voice, camera: Camera, mark: Note? }

pub data Snapshot {
  piece_number: u32,
  finds: List<Sighting>,  // in the order that she found them
  tipped: List<Sighting>,
  misses: List<Miss> = [],  // in the order that she made them
  place: Place,
}

// Until then, it isn't saved.
pub fn Snapshot.has_begun(self) -> Bool { not (@finds.is_empty() and @tipped.is_empty()) }

// A file may hold any numbers, so this multiplies none of them.
fn Place.is_in(self, piece: Piece) -> Bool {
  columns_left = total_ticks / @camera.zoom.ticks_per_column - @camera.left
  piece.has(@cursor.note)
    and piece.has(@mark else @cursor.note)
    and (@camera.left == 0 or @camera.columns <= columns_left)
    and 0 <= @camera.column_of(@cursor.tick) < @camera.columns
}

// Returns whether each is one of the sightings, and none is there twice.
fn is_selection(chosen: [Sighting], sightings: [Sighting]) -> Bool {
  every at, found in chosen { sightings.has(found) and not chosen[..at].has(found) }
}

// Returns whether its notes are two of the piece's, which aren't a sighting's ends.
fn would_be_refused(miss: Miss, piece: Piece, sightings: [Sighting]) -> Bool {
  piece.has(miss.from)
    and piece.has(miss.to)
    and miss.from != miss.to
    and not sightings.any(found => miss.is_between(found.first(), found.last()))
}

fn has_each_pair_once(misses: [Miss]) -> Bool {
  claim result == charges_no_pair_twice(misses)

  every at, miss in misses {
    not misses[..at].any(other => other.is_between(miss.from, miss.to))
  }
}

// Returns whether her first few finds add up to just so many.
fn Snapshot.once_had_points(self, points: Int) -> Bool {
  claim result == had_earned(points, @finds, @tipped)

  any count in 0..=@finds.size { total_points(@finds[..count], @tipped) == points }
}

// A miss costs less than in full only if it takes the last point of her finds until then.
fn Snapshot.could_pay_for_misses(self) -> Bool {
  claim result
    == (lost_on(@misses) <= earned_by(@finds, @tipped)
      and costs_less_only_at_zero(@misses, @finds, @tipped))

  total_cost(@misses) <= total_points(@finds, @tipped) and every at, miss in @misses {
    miss.cost == full_cost or @once_had_points(total_cost(@misses[..at + 1]))
  }
}

// `sightings` are all that the piece has.
pub fn Snapshot.could_be_played(self, piece: Piece, sightings: [Sighting]) -> Bool {
  claim if result {
    every find in @finds { sightings.has(find) }
  }

  claim if result { @finds.all_distinct(find => find) }
  claim if result {
    @tipped.all_distinct(shown => shown) and @tipped.all(shown => sightings.has(shown))
  }

  @has_begun()
    and is_selection(@finds, sightings)
    and is_selection(@tipped, sightings)
    and @could_pay_for_misses()
    and @misses.all(miss => would_be_refused(miss, piece, sightings))
    and has_each_pair_once(@misses)
    and @place.is_in(piece)
}

// Returns whether playing on from the earlier hunt could have led to this one.
pub fn Snapshot.continues(self, earlier: Snapshot) -> Bool {
  // It has lost no find, no tip, no miss and none of a find's points.
  claim if result {
    (every find in earlier.finds {
      @finds.has(find) and earned(find, @tipped) == earned(find, earlier.tipped)
    }) and every shown in earlier.tipped { @tipped.has(shown) }
  }

  claim if result {
    every miss in earlier.misses { @misses.has(miss) }
  }

  earlier.finds == @finds.first_items(earlier.finds.size)
    and earlier.misses == @misses.first_items(earlier.misses.size)
    and earlier.tipped.all(shown => @tipped.has(shown))
    and earlier.finds.all(find => @tipped.has(find) == earlier.tipped.has(find))
}
