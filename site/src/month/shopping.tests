import ../rules/clauses { Clause }
import ../rules/queue
import ./presets { Preset }

type Step = Int where 0 <= it <= 60

// An email's id follows the order of the deeds, so this knows an email by its campaign and subject.
fn sent_by(clauses: [Clause], deeds: [(Hour, Deed)], last: Hour) -> List<(Hour, Campaign, Text)> {
  queue.play(clauses, customer_who("Ann", :regular, deeds)).filter_map(trip => {
    at = try trip.sent_at()
    if at <= last { (at, trip.email.campaign, trip.email.subject) } else { none }
  })
}

test "what's sent by an hour doesn't depend on later deeds" (steps: List<(Step, Deed)>, cut: Step) {
  house = Preset.house.rulebook().clauses.map(clause => Clause { ..clause, saves_slots: true })
  clauses = house + [Clause { id: 9, rule: :quiet(9, 20), senders: [:team(:promotions)] }]
  deeds = steps.map(((step, deed)) => (Hour(step * 12 + 3), deed))
  last = Hour(cut * 12 + 2)
  expect sent_by(clauses, deeds, last)
    == sent_by(clauses, deeds.filter(deed => deed.0 <= last), last)
}
