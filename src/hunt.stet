// The player's claims, and her score.
import ./disguise { worth }
import ./miss { Miss, full_cost, lost_on, total_cost }
import ./piece { Note, Piece }
import ./sighting { Sighting, is_sighting }
import ./tune { Form, Position, Tune }

pub type Refusal =
  | near_miss(Position)  // The ends suit the tune, but the note at this position doesn't.
  | not_the_tune

pub type Verdict = found(Sighting) | already_found(Sighting) | missed(Refusal, cost: Int)

pub type Hunt {
  pub readonly piece: Piece,
  pub readonly tune: Tune,
  pub readonly finds: List<Sighting> = [],  // in the order that she found them
  pub readonly tipped: List<Sighting> = [],
  pub readonly misses: List<Miss> = [],  // in the order that she made them
}
  claim every find in @finds { is_sighting(find.notes, @piece, @tune, find.form) }

  // No sighting scores twice.
  claim every later in 0..@finds.size {
    every earlier in 0..later { @finds[earlier].notes != @finds[later].notes }
  }

  claim @balance() >= 0
  claim charges_no_pair_twice(@misses)
  claim every miss in @misses { is_wrong(miss.from, miss.to, @piece, @tune) }
  claim costs_less_only_at_zero(@misses, @finds, @tipped)

  claim every method { @keeps(old self) }

pub spec fn has_pair(miss: Miss, a: Note, b: Note) -> Bool {
  (miss.from, miss.to) == (a, b) or (miss.from, miss.to) == (b, a)
}

pub spec fn charges_no_pair_twice(misses: [Miss]) -> Bool {
  every later, miss in misses {
    every earlier in 0..later { not has_pair(misses[earlier], miss.from, miss.to) }
  }
}

// These are two notes of the piece, and aren't the ends of any real sighting.
pub spec fn is_wrong(a: Note, b: Note, piece: Piece, tune: Tune) -> Bool {
  piece.has(a) and piece.has(b) and a != b and every found: Sighting {
    if is_sighting(found.notes, piece, tune, found.form) { not has_ends(found.notes, a, b) }
  }
}

// A miss that cost less than 2 left nothing of the finds that she had then.
pub spec fn costs_less_only_at_zero(misses: [Miss], finds: [Sighting], tipped: [Sighting]) -> Bool {
  every at, miss in misses {
    miss.cost == 2 or had_earned(lost_on(misses[..at + 1]), finds, tipped)
  }
}

pub spec fn had_earned(points: Int, finds: [Sighting], tipped: [Sighting]) -> Bool {
  opaque
  any count in 0..=finds.size { earned_by(finds[..count], tipped) == points }
}

// The piece and the tune are the same, and each find and miss is still there, in its place.
pub spec fn Hunt.keeps(self, before: Hunt) -> Bool {
  @piece == before.piece
    and @tune == before.tune
    and before.finds.size <= @finds.size
    and @finds[..before.finds.size] == before.finds
    and before.misses.size <= @misses.size
    and @misses[..before.misses.size] == before.misses
}

pub fn Hunt.new(take piece: Piece, tune: Tune) -> Hunt { Hunt { piece, tune } }

pub fn Hunt.resume(
  take piece: Piece,
  tune: Tune,
  take finds: List<Sighting>,
  take tipped: List<Sighting>,
  take misses: List<Miss>,
) -> Hunt {
  proved require every find in finds { is_sighting(find.notes, piece, tune, find.form) }
  proved require finds.all_distinct(find => find.notes)
  proved require lost_on(misses) <= earned_by(finds, tipped)
  proved require charges_no_pair_twice(misses)
  proved require every miss in misses { is_wrong(miss.from, miss.to, piece, tune) }
  proved require costs_less_only_at_zero(misses, finds, tipped)

  Hunt { piece, tune, finds, tipped, misses }
}

// A sighting that she was tipped off about is worth half as much.
pub spec fn earned(find: Sighting, tipped: [Sighting]) -> Int {
  if tipped.has(find) { worth(find) / 2 } else { worth(find) }
}

pub spec fn earned_by(finds: [Sighting], tipped: [Sighting]) -> Int {
  finds.sum(find => earned(find, tipped))
}

fn points_for(find: Sighting, tipped: [Sighting]) -> Int {
  claim result == earned(find, tipped)

  if tipped.has(find) { disguise.points(find) / 2 } else { disguise.points(find) }
}

pub fn total_points(finds: [Sighting], tipped: [Sighting]) -> Int {
  claim result == earned_by(finds, tipped)

  finds.sum(find => points_for(find, tipped))
}

pub fn Hunt.points(self, find: Sighting) -> Int {
  claim result > 0
  claim result == earned(find, @tipped)

  points_for(find, @tipped)
}

pub spec fn Hunt.earnings(self) -> Int { earned_by(@finds, @tipped) }

pub spec fn Hunt.balance(self) -> Int { @earnings() - lost_on(@misses) }

pub fn Hunt.score(self) -> Int {
  claim result == @balance() and result >= 0

  total_points(@finds, @tipped) - total_cost(@misses)
}

pub fn Hunt.tip_off(edit self, hidden: Sighting) {
  proved require not @has_found(hidden.notes)
  claim @finds == old @finds and @misses == old @misses and @earnings() == old @earnings()
  claim every other: Sighting {
    @tipped.has(other) == (other == hidden or (old @tipped).has(other))
  }

  claim if (old @tipped).all_distinct(shown => shown) { @tipped.all_distinct(shown => shown) }

  spec before = @tipped
  @tipped.push_unique(hidden)

  // The tip is for none of her finds, so every total along the way is as it was.
  prove every count in 0..=@finds.size {
    earned_by(@finds[..count], @tipped) == earned_by(@finds[..count], before)
  } by {
    sum_same(@finds[..count], find => earned(find, @tipped), find => earned(find, before))
  }

  prove every points: Int {
    if had_earned(points, @finds, before) { had_earned(points, @finds, @tipped) }
  }
}

// Finds, tips and misses are only ever added, so this grows whenever the hunt changes.
pub fn Hunt.entry_count(self) -> Int { @finds.size + @tipped.size + @misses.size }

pub fn Hunt.has_found(self, notes: [Note]) -> Bool { @finds.any(find => find.notes == notes) }

// It's a true sighting, and she hasn't found it yet.
pub spec fn Hunt.hides(self, found: Sighting) -> Bool {
  is_sighting(found.notes, @piece, @tune, found.form)
    and every find in @finds { find.notes != found.notes }
}

pub fn Hunt.find_with(self, note: Note) -> Sighting? {
  @finds.last_where(find => find.notes.has(note))
}

// The earlier found comes first on a tie.
pub fn Hunt.finds_by_start(self) -> List<Sighting> {
  claim is_permutation(result, @finds)
  claim every at in 1..result.size { result[at - 1].first().start <= result[at].first().start }

  @finds.sorted_by(find => find.first().start)
}

pub spec fn has_ends(notes: [Note], a: Note, b: Note) -> Bool {
  notes.size == 8 and ((notes[0] == a and notes[7] == b) or (notes[0] == b and notes[7] == a))
}

// Only a miss costs her anything: 2 points or all that she has, unless she has paid for its pair.
pub spec fn Hunt.has_charged(self, before: Hunt, a: Note, b: Note, verdict: Verdict) -> Bool {
  :missed(_, cost) = verdict else return @misses == before.misses
  is_free = a == b or before.misses.any(miss => has_pair(miss, a, b))
  cost == (if is_free { 0 } else { min(2, before.balance()) })
    and if cost > 0 {
      @misses == before.misses + [Miss { from: a, to: b, cost }]
    } else {
      @misses == before.misses
    }
}

// Judges the passage between two marked notes, which may be given in either order.
pub fn Hunt.judge(edit self, a: Note, b: Note) -> Verdict {
  require @piece.has(a), @piece.has(b)

  claim @piece == old @piece and @tune == old @tune and @tipped == old @tipped

  // Only a new find changes her finds, and none is ever lost.
  claim if result is :found(find) {
    @finds == old @finds + [find] and has_ends(find.notes, a, b)
  } else {
    @finds == old @finds
  }

  claim if result is :found(find) {
    @earnings() == old @earnings() + earned(find, @tipped)
  } else {
    @earnings() == old @earnings()
  }

  claim @has_charged(old self, a, b, result)
  claim if a != b { (result is :missed(_, _)) == is_wrong(a, b, @piece, @tune) }

  // A true sighting is always among the finds afterward.
  claim every form: Form, notes: List<Note> {
    if is_sighting(notes, @piece, @tune, form) and has_ends(notes, a, b) {
      @finds.any(find => find.notes == notes)
    }
  }

  (first, last) = if a.start <= b.start { (a, b) } else { (b, a) }

  // A sighting's first note is the earlier of its ends.
  prove every form: Form, notes: List<Note> {
    if is_sighting(notes, @piece, @tune, form) and has_ends(notes, a, b) {
      notes[0] == first and notes[7] == last
    }
  }

  find = sighting.between(@piece, @tune, first, last) else {
    cost = @charge(a, b)
    wrong = sighting.near_miss(@piece, @tune, first, last) else return :missed(:not_the_tune, cost)
    return :missed(:near_miss(wrong), cost)
  }

  if @has_found(find.notes) { return :already_found(find) }
  spec before = @finds
  @finds.push(find)

  // Every total that she had along the way is still one.
  prove every count in 0..=before.size { @finds[..count] == before[..count] }
  prove every points: Int {
    if had_earned(points, before, @tipped) { had_earned(points, @finds, @tipped) }
  }

  :found(find)
}

// Returns what a miss between these notes has cost her.
fn Hunt.charge(edit self, a: Note, b: Note) -> Int {
  proved require a == b or is_wrong(a, b, @piece, @tune)
  claim @finds == old @finds and @tipped == old @tipped

  if a == b or @misses.any(miss => miss.is_between(a, b)) { return 0 }

  cost = min(full_cost, @score())
  if cost > 0 { @misses.push(Miss { from: a, to: b, cost }) }
  cost
}
