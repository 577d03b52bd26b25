// Clauses that the tests of the rules, the reports and the page all use.
import ./clauses { Clause, Rule }

pub const flash_first = Clause {
  id: 20,
  rule: :priority,
  senders: [:campaign(:flash_sale)],
  saves_slots: true,
}

// A clause for each rule, about all marketing and for everyone. Its id is its place.
pub fn for_all(rules: [Rule]) -> List<Clause> {
  List.filled_by(rules.size, id => Clause { id, rule: rules[id] })
}
