// The player's claims, and her score.
import ./disguise { worth }
import ./miss { Miss, full_cost, total_cost }
import ./piece { Note, Piece }
import ./sighting { Sighting, is_sighting }
import ./tune { Form, Position, Tune }

pub type Refusal =
  | near_miss(Position)  // The ends suit the tune, but the note at this position doesn't.
  | not_the_tune

pub type Verdict = found(Sighting) | already_found(Sighting) | missed(Refusal, cost: Int)

pub fn Verdict.changes_score(self) -> Bool {
  match self {
    :found(_) => true
    :already_found(_) => false
    :missed(_, cost) => cost > 0
  }
}

pub type Hunt {
  pub readonly piece: Piece,
  pub readonly tune: Tune,
  pub readonly finds: List<Sighting> = [],  // in the order that she found them
  pub readonly tipped: List<Sighting> = [],
  pub readonly misses: List<Miss> = [],  // in the order that she made them
}
  claim every find in @finds { is_sighting(find.notes, @piece, @tune, find.form) }

  // No sighting scores twice.
  claim every later in 0..@finds.size {
    every earlier in 0..later { @finds[earlier].notes != @finds[later].notes }
  }

  claim every method { @keeps(old self) }

// The piece and the tune are the same, and each of her finds is still there, in its place.
pub spec fn Hunt.keeps(self, before: Hunt) -> Bool {
  @piece == before.piece
    and @tune == before.tune
    and before.finds.size <= @finds.size
    and @finds[..before.finds.size] == before.finds
}

pub fn Hunt.new(take piece: Piece, tune: Tune) -> Hunt { Hunt { piece, tune } }

pub fn Hunt.resume(
  take piece: Piece,
  tune: Tune,
  take finds: List<Sighting>,
  take tipped: List<Sighting>,
  take misses: List<Miss>,
) -> Hunt {
  proved require every find in finds { is_sighting(find.notes, piece, tune, find.form) }
  proved require finds.all_distinct(find => find.notes)

  Hunt { piece, tune, finds, tipped, misses }
}

// A sighting that she was tipped off about is worth half as much.
pub spec fn earned(find: Sighting, tipped: [Sighting]) -> Int {
  if tipped.has(find) { worth(find) / 2 } else { worth(find) }
}

fn points_for(find: Sighting, tipped: [Sighting]) -> Int {
  if tipped.has(find) { disguise.points(find) / 2 } else { disguise.points(find) }
}

pub fn total_points(finds: [Sighting], tipped: [Sighting]) -> Int {
  finds.sum(find => points_for(find, tipped))
}

pub fn Hunt.points(self, find: Sighting) -> Int {
  claim result > 0
  claim result == earned(find, @tipped)

  points_for(find, @tipped)
}

pub spec fn Hunt.earnings(self) -> Int { @finds.sum(find => earned(find, @tipped)) }

pub fn Hunt.score(self) -> Int {
  claim result == @earnings() - @misses.sum(miss => miss.cost)

  total_points(@finds, @tipped) - total_cost(@misses)
}

pub fn Hunt.tip_off(edit self, hidden: Sighting) {
  proved require not @has_found(hidden.notes)
  claim @finds == old @finds and @earnings() == old @earnings()
  claim every other: Sighting {
    @tipped.has(other) == (other == hidden or (old @tipped).has(other))
  }

  claim if (old @tipped).all_distinct(shown => shown) { @tipped.all_distinct(shown => shown) }

  @tipped.push_unique(hidden)
}

pub fn Hunt.has_found(self, notes: [Note]) -> Bool { @finds.any(find => find.notes == notes) }

// It's a true sighting, and she hasn't found it yet.
pub spec fn Hunt.hides(self, found: Sighting) -> Bool {
  is_sighting(found.notes, @piece, @tune, found.form)
    and every find in @finds { find.notes != found.notes }
}

pub fn Hunt.find_with(self, note: Note) -> Sighting? {
  @finds.last_where(find => find.notes.has(note))
}

// The earlier found comes first on a tie.
pub fn Hunt.finds_by_start(self) -> List<Sighting> {
  claim is_permutation(result, @finds)
  claim every at in 1..result.size { result[at - 1].first().start <= result[at].first().start }

  @finds.sorted_by(find => find.first().start)
}

pub spec fn has_ends(notes: [Note], a: Note, b: Note) -> Bool {
  notes.size == 8 and ((notes[0] == a and notes[7] == b) or (notes[0] == b and notes[7] == a))
}

// Judges the passage between two marked notes, which may be given in either order.
pub fn Hunt.judge(edit self, a: Note, b: Note) -> Verdict {
  require @piece.has(a), @piece.has(b)

  claim @piece == old @piece and @tune == old @tune and @tipped == old @tipped

  // Only a new find changes her finds, and none is ever lost.
  claim if result is :found(find) {
    @finds == old @finds + [find] and has_ends(find.notes, a, b)
  } else {
    @finds == old @finds
  }

  claim if result is :found(find) {
    @earnings() == old @earnings() + earned(find, @tipped)
  } else {
    @earnings() == old @earnings()
  }

  // A true sighting is always among the finds afterward.
  claim every form: Form, notes: List<Note> {
    if is_sighting(notes, @piece, @tune, form) and has_ends(notes, a, b) {
      @finds.any(find => find.notes == notes)
    }
  }

  (first, last) = if a.start <= b.start { (a, b) } else { (b, a) }

  // A sighting's first note is the earlier of its ends.
  prove every form: Form, notes: List<Note> {
    if is_sighting(notes, @piece, @tune, form) and has_ends(notes, a, b) {
      notes[0] == first and notes[7] == last
    }
  }

  find = sighting.between(@piece, @tune, first, last) else {
    cost = @charge(a, b)
    wrong = sighting.near_miss(@piece, @tune, first, last) else return :missed(:not_the_tune, cost)
    return :missed(:near_miss(wrong), cost)
  }

  if @has_found(find.notes) { return :already_found(find) }
  @finds.push(find)
  :found(find)
}

// Returns what a miss between these notes has cost her.
fn Hunt.charge(edit self, a: Note, b: Note) -> Int {
  if a == b or @misses.any(miss => miss.is_between(a, b)) { return 0 }

  cost = min(full_cost, @score())
  if cost > 0 { @misses.push(Miss { from: a, to: b, cost }) }
  cost
}
