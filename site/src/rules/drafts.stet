// A clause while it's in the editor, where a number may be blank or its hours may make no sense.
import ./calendar { HourOfDay }
import ./clauses {
  Clause, GapHours, Kind, Rule, Sender, WaiverHours, WeeklyCap, highest_cap, longest_gap,
  longest_waiver,
}
import ./customers { Activity, Segment }

pub data ClauseDraft {
  kind: Kind,
  id: Int? = none,  // A new clause gets its id when it's saved.
  hours: GapHours? = 24,
  waiver: Text = "",  // This is as it was typed, so that a mistake can't pass for a blank.
  most: WeeklyCap? = 3,
  from: HourOfDay = 21,
  until: HourOfDay = 8,
  by: Activity = :purchase,
  senders: List<Sender> = [],
  search: Text = "",  // What's been typed to find a sender, which isn't one until it's chosen.
  audience: Segment? = none,
  is_on: Bool = true,
  saves_slots: Bool = false,
}

pub fn draft_of(clause: Clause) -> ClauseDraft {
  // Opening a clause and saving it changes nothing.
  claim every new_id: Int { result.finish(new_id) == clause }

  var draft = ClauseDraft {
    kind: clause.rule.kind(),
    id: clause.id,
    senders: clause.senders,
    audience: clause.audience,
    is_on: clause.is_on,
    saves_slots: clause.saves_slots,
    waiver: if clause.waiver is some(hours) { "{hours}" } else { "" },
  }

  match clause.rule {
    :priority => {}
    :gap(hours) => draft.hours = hours
    :cap(most) => draft.most = most
    :quiet(from, until) => (draft.from, draft.until) = (from, until)
    :cancel(by) => draft.by = by
  }

  draft
}

fn ClauseDraft.waiver_hours(self) -> WaiverHours? { WaiverHours.of(try @waiver.trim().to_int()) }

// Returns none if the number that this kind of clause needs is missing.
pub fn ClauseDraft.finish(self, new_id: Int) -> Clause? {
  rule: Rule = match @kind {
    :priority => :priority
    :gap => :gap(try @hours)
    :cap => :cap(try @most)
    :quiet => :quiet(@from, @until)
    :cancel => :cancel(@by)
  }

  Clause {
    id: @id else new_id,
    rule,
    senders: @senders,
    audience: @audience,
    is_on: @is_on,
    saves_slots: @saves_slots,
    waiver: @waiver_hours(),
  }
}

// Why the draft can't be saved, if it can't.
pub fn ClauseDraft.problem(self) -> Text? {
  // A mistyped waiver is never saved as a blank, or as some other number.
  claim if result is none and @kind == :gap and not @waiver.is_blank() {
    @waiver.trim().to_int() is some(typed) and 1 <= typed <= 48 and @finish(0)?.waiver == typed
  }

  match @kind {
    :gap if @hours is none => "Enter a whole number of hours, from 1 to {longest_gap}."
    :gap if @waiver_hours() is none and not @waiver.is_blank() =>
      "Waive it for a whole number of hours, from 1 to {longest_waiver}, or leave that blank."
    :cap if @most is none => "Enter a whole number of emails, from 0 to {highest_cap}."
    :quiet if @from == @until => "Quiet hours have to start and end at different times."
    _ if not @search.is_blank() =>
      "Choose a team or campaign from the list, or clear what you typed."
    else => none
  }
}
