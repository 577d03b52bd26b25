// The coordinator's list of clauses, and the ways to change it.
import json { Json }
import ./clauses { Clause }

pub type Rulebook { pub readonly clauses: List<Clause> }
  // A delay names its clause by id, so no two may share one.
  // allow(slow-guard): a rulebook is written by hand, so it has a few dozen clauses at most.
  claim every j in 0..@clauses.size {
    every i in 0..j { @clauses[i].id != @clauses[j].id }
  }

pub Rulebook is Json

pub fn Rulebook.new(clauses: [Clause]) -> Rulebook {
  var book = Rulebook { clauses: [] }
  for clause in clauses { book.put(clause) }
  book
}

pub fn Rulebook.get(self, id: Int) -> Clause? { @clauses.first_where(clause => clause.id == id) }

pub fn Rulebook.unused_id(self) -> Int {
  claim every clause in @clauses { clause.id != result }

  var id = 1
  while @clauses.any(clause => clause.id == id) { id += 1 }
  id
}

// Replaces the clause that has this one's id, or else adds it at the end.
pub fn Rulebook.put(edit self, take clause: Clause) {
  claim @clauses.has(clause)
  claim every i, other in old @clauses { other.id == clause.id or @clauses.get(i) == other }

  match @clauses.find_where(other => other.id == clause.id) {
    some(place) => @clauses[place] = clause
    none => @clauses.push(clause)
  }
}

pub fn Rulebook.remove(edit self, id: Int) {
  claim every clause in @clauses { clause.id != id }
  claim every clause in old @clauses { clause.id == id or @clauses.has(clause) }

  place = @clauses.find_where(clause => clause.id == id) else return
  _ = @clauses.remove(place)
}

// Puts a clause just before another, or at the end if there's no such other.
pub fn Rulebook.move(edit self, id: Int, before: Int?) {
  from = @clauses.find_where(clause => clause.id == id) else return
  moved = @clauses.remove(from)
  to = @clauses.find_where(clause => before == clause.id) else @clauses.size
  @clauses.insert(to, moved)
}
