import ./sample { sample_run }

test "a clause reads as a sentence" {
  senders: List<Sender> = [:team(:loyalty), :campaign(:win_back), :team(:editorial)]
  expect clause_text(Clause { id: 1, rule: :gap(72), senders })
    == "Leave 3 days between Loyalty, Win-back and Editorial emails"
  expect clause_text(Clause { id: 1, rule: :cap(1), audience: :vip })
    == "Send at most 1 marketing email in any 7 days, for VIPs"
  expect clause_text(Clause { id: 1, rule: :cap(0), senders: senders[..1] })
    == "Send no Loyalty emails"
  ticked = Clause { id: 1, rule: :priority, senders: senders[..1], saves_slots: true }
  expect clause_text(Clause { ..ticked, audience: :vip })
    == "Give priority to Loyalty emails, and save their slots, for VIPs"
}

test "a waived gap says so before its audience" {
  (waiver, ending) = each((1, "last hour"), (2, "last 2 hours"), (48, "last 48 hours"))
  expect clause_text(Clause { id: 1, rule: :gap(72), waiver, audience: :vip })
    == "Leave 3 days between marketing emails, except in an offer's {ending}, for VIPs"
}

test "each fate has its words" {
  expect sample_run().trips.map(fate_text) == [
    "On time",
    "9 hours late",
    "18 hours late",
    "Its offer expired while it waited",
    "Canceled by a purchase",
    "1 hour late",
  ]
}
