// The coordinator's list of clauses, and the ways to change it.
import json { Json }
import ./clauses { Clause }

pub type Rulebook { pub readonly clauses: List<Clause> }
  // A delay names its clause by id, so no two may share one.
  // allow(slow-guard): a rulebook is written by hand, so it has a few dozen clauses at most.
  claim every j in 0..@clauses.size {
    every i in 0..j { @clauses[i].id != @clauses[j].id }
  }

pub Rulebook is Json

pub fn Rulebook.new(clauses: [Clause]) -> Rulebook {
  var book = Rulebook { clauses: [] }
  for clause in clauses { book.put(clause) }
  book
}

pub fn Rulebook.get(self, id: Int) -> Clause? { @clauses.first_where(clause => clause.id == id) }

pub fn Rulebook.unused_id(self) -> Int {
  claim every clause in @clauses { clause.id != result }

  var id = 1
  while @clauses.any(clause => clause.id == id) { id += 1 }
  id
}

// Replaces the clause that has this one's id, or else adds it at the end.
pub fn Rulebook.put(edit self, take clause: Clause) {
  claim @clauses.has(clause)
  claim every i, other in old @clauses { other.id == clause.id or @clauses.get(i) == other }
  claim @clauses.size == old @clauses.size + Int(old @clauses.all(other => other.id != clause.id))

  match @clauses.find_where(other => other.id == clause.id) {
    some(place) => @clauses[place] = clause
    none => @clauses.push(clause)
  }
}

pub fn Rulebook.remove(edit self, id: Int) {
  claim every clause in @clauses { clause.id != id }
  claim every clause in old @clauses { clause.id == id or @clauses.has(clause) }
  claim @clauses == all_but(id, old @clauses)

  place = @clauses.find_where(clause => clause.id == id) else return
  _ = @clauses.remove(place)
}

// Puts a clause just before another, or at the end if there's no such other.
pub fn Rulebook.move(edit self, id: Int, before: Int?) {
  // No clause is lost, repeated or changed, and the others keep their order.
  claim is_permutation(@clauses, old @clauses)
  claim all_but(id, @clauses) == all_but(id, old @clauses)

  spec has_other = any other in old @clauses { other.id != id and before == other.id }
  claim every place, clause in @clauses {
    if clause.id == id {
      @clauses.get(place + 1)?.id == if has_other { before } else { none }
    }
  }

  from = @clauses.find_where(clause => clause.id == id) else return
  moved = @clauses.remove(from)
  prove @clauses == all_but(id, old @clauses)
  to = @clauses.find_where(clause => before == clause.id) else @clauses.size
  @clauses.insert(to, moved)
}

spec fn all_but(id: Int, clauses: [Clause]) -> [Clause] {
  clauses.filter(clause => clause.id != id)
}
