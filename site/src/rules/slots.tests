import ../month/schedule
import ./campaigns { Campaign }
import ./customers { Event }
import ./examples { flash_first, for_all }

const ticked = Clause { ..flash_first, senders: [] }
const ann = Customer { name: "Ann", segment: :regular }
const sale = Email { id: 7, campaign: :flash_sale, subject: "", due: 9, expires: 24 }

test "just the campaigns on the shop's calendar have slots" {
  for campaign in Campaign.all {
    is_scheduled = schedule.mailings.any(mailing => mailing.1 == campaign)
    expect (find_slot([ticked], ann, Email { ..sale, campaign }) is not none) == is_scheduled
  }
}

test "only the priority that ranks an email for this customer can save its slot" {
  plain = Clause { id: 2, rule: :priority }
  expect find_slot([ticked, plain], ann, sale)
    == Slot { clause_id: ticked.id, email_id: sale.id, at: 9, ends: 9 }
  expect find_slot([plain, ticked], ann, sale) is none
  expect find_slot([Clause { ..plain, audience: :vip }, ticked], ann, sale) is not none
  expect find_slot([Clause { ..ticked, audience: :vip }], ann, sale) is none
  expect find_slot([Clause { ..ticked, is_on: false }], ann, sale) is none
  expect find_slot([Clause { ..ticked, rule: :gap(5) }], ann, sale) is none
}

test "a slot is the offer's first hour that quiet hours and a cap of 0 leave open" {
  expect find_slot([ticked] + for_all([:gap(336), :cap(1)]), ann, sale)?.at == 9
  expect find_slot([ticked] + for_all([:quiet(21, 10), :quiet(10, 12)]), ann, sale)?.at == 12
  expect find_slot([ticked] + for_all([:quiet(9, 23)]), ann, sale)?.at == 23
  expect find_slot([ticked] + for_all([:quiet(9, 0)]), ann, sale) is none
  expect find_slot([ticked] + for_all([:cap(0)]), ann, sale) is none
}

test "a slot ends early only if its email is dropped, which is never before that's due" {
  clauses = [ticked] + for_all([:quiet(9, 20), :cancel(:complaint)])
  for (at, ends) in [(8, 20), (9, 9), (16, 16), (21, 20)] {
    events: List<Event> = [Event { activity: :complaint, at }]
    expect find_slot(clauses, Customer { ..ann, events }, sale)
      == Slot { clause_id: ticked.id, email_id: sale.id, at: 20, ends }
  }

  expect find_slot(clauses, Customer { ..ann, unsubscribed_at: 2 }, sale)?.ends == 9
}
