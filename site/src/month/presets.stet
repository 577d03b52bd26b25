// Rulebooks to start from.
import ../rules/clauses { Clause }
import ../rules/rulebook { Rulebook }

pub table Preset | label: Str     | summary: Str {
  house          | "House rules"  | "Four a week, about a day apart"
  sales_first    | "Sales first"  | "Promotions skip the cap, and the rest share two a week"
  gentle         | "Go gently"    | "Two a week, and only one for lapsed customers"
  free_for_all   | "Free-for-all" | "No clauses at all"
}

pub fn Preset.rulebook(self) -> Rulebook {
  match self {
    :house => Rulebook([
      Clause { id: 1, rule: :priority, senders: [:campaign(:cart_reminder)] },
      Clause { id: 2, rule: :priority, senders: [:team(:promotions)] },
      Clause { id: 3, rule: :priority, senders: [:team(:loyalty)] },
      Clause { id: 4, rule: :gap(20) },
      Clause { id: 5, rule: :cap(4) },
      Clause { id: 6, rule: :quiet(21, 8) },
      Clause { id: 7, rule: :cancel(:purchase), senders: [:campaign(:cart_reminder)] },
      Clause { id: 8, rule: :cancel(:complaint) },
    ])
    :sales_first => Rulebook([
      Clause { id: 1, rule: :priority, senders: [:team(:promotions)] },
      Clause {
        id: 2,
        rule: :priority,
        senders: [:campaign(:cart_reminder), :campaign(:price_drop)],
      },
      Clause { id: 3, rule: :gap(6) },
      Clause {
        id: 4,
        rule: :cap(2),
        senders: [:team(:lifecycle), :team(:loyalty), :team(:merchandising), :team(:editorial)],
      },
      Clause { id: 5, rule: :cancel(:purchase), senders: [:campaign(:cart_reminder)] },
    ])
    :gentle => Rulebook([
      Clause { id: 1, rule: :priority, senders: [:team(:lifecycle)] },
      Clause { id: 2, rule: :priority, senders: [:team(:editorial)] },
      Clause { id: 3, rule: :gap(48) },
      Clause { id: 4, rule: :cap(2) },
      Clause { id: 5, rule: :cap(1), audience: :lapsed },
      Clause { id: 6, rule: :quiet(19, 8) },
      Clause { id: 7, rule: :cancel(:purchase) },
      Clause { id: 8, rule: :cancel(:complaint) },
    ])
    :free_for_all => Rulebook([])
  }
}

expect Preset.all.map(preset => preset.rulebook().clauses.size) == [8, 5, 8, 0]
