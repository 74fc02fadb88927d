// A refused claim that cost her something. A free one isn't kept.
import ./piece { Note }

pub const full_cost = 2

pub type Cost = Int where 1 <= it <= full_cost

// The notes are in the order that she marked them.
pub data Miss { from: Note, to: Note, cost: Cost }

pub fn Miss.is_between(self, a: Note, b: Note) -> Bool {
  (@from == a and @to == b) or (@from == b and @to == a)
}

pub spec fn lost_on(misses: [Miss]) -> Int { misses.sum(miss => miss.cost) }

pub fn total_cost(misses: [Miss]) -> Int {
  claim result == lost_on(misses)

  misses.sum(miss => miss.cost)
}
