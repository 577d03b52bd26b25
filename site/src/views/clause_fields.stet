// The fields of the clause editor.
import text_search
import widgets/combobox { MultiSelect, Option }
import ../reports/wording { sender_label }
import ../rules/calendar { HourOfDay, day_hours, time_text }
import ../rules/campaigns { Campaign, Team }
import ../rules/clauses { Sender, highest_cap, longest_gap, longest_waiver }
import ../rules/customers { Activity, Segment }
import ../rules/drafts { ClauseDraft }
import ./team_icons { TeamIcon }

pub view ClauseFields(edit draft: ClauseDraft) {
  <div class="fields">
    <RuleFields draft={edit @draft}/>
    <label>
      "Audience"
      <select value={edit @draft.audience}>
        <option value="">"Everyone"</option>
        for segment in Segment.all {
          <option value={segment.name}>"Only {segment.plural}"</option>
        }
      </select>
    </label>
  </div>
  <SendersField senders={edit @draft.senders} typed={edit @draft.search}/>
  if @draft.kind == :priority {
    <div class="saving">
      <label>
        <input type="checkbox" aria-describedby="saving-hint" checked={edit @draft.saves_slots}/>
        "Save slots for its calendar emails"
      </label>
      <small id="saving-hint" class="muted">
        "Lower ranks then leave room for them in gaps and caps. Cart reminders, price drops and"
        " review requests aren't on the calendar."
      </small>
    </div>
  } else if @draft.kind == :gap {
    <div class="waiver">
      <label>
        "Waive it in an offer's last hours"
        // A field of type "number" would report a mistake such as "6-" as a blank.
        <input inputmode="numeric" aria-describedby="waiver-hint" value={edit @draft.waiver}/>
      </label>
      <small id="waiver-hint" class="muted">
        "From 1 to {longest_waiver}, or blank for never. Other clauses and saved slots still apply."
      </small>
    </div>
  }
}

view RuleFields(edit draft: ClauseDraft) {
  match @draft.kind {
    :priority => {}
    :gap => <label>
      "Hours between emails"
      <input type="number" min="1" max={longest_gap} value={edit @draft.hours}/>
    </label>
    :cap => <label>
      "Most emails in any 7 days"
      <input type="number" min="0" max={highest_cap} value={edit @draft.most}/>
    </label>
    :quiet => {
      <TimeField label="From" time={edit @draft.from}/>
      <TimeField label="Until" time={edit @draft.until}/>
    }
    :cancel => <label>
      "Cancel after"
      <select value={edit @draft.by}>
        for activity in Activity.all { <option value={activity.name}>{activity.noun}</option> }
      </select>
    </label>
  }
}

view TimeField(label: Str, edit time: HourOfDay) {
  <label>
    {label}
    <select value={edit @time}>
      for hour in 0..day_hours { <option value="{hour}">{time_text(hour)}</option> }
    </select>
  </label>
}

// Each team is followed by its campaigns.
fn all_senders() -> List<Sender> {
  var senders = List<Sender>()
  for team in Team.all {
    senders.push(:team(team))
    for campaign in Campaign.all {
      if campaign.team == team { senders.push(:campaign(campaign)) }
    }
  }

  senders
}

fn option_for(sender: Sender) -> Option {
  Option { value: sender_label(sender), label: sender_label(sender) }
}

fn sender_for(option: Option) -> Sender? {
  all_senders().first_where(sender => option_for(sender) == option)
}

expect all_senders().all(sender => sender_for(option_for(sender)) == sender)

view SendersField(edit senders: List<Sender>, edit typed: Text) {
  live offered =
    all_senders().map(option_for).filter(option => text_search.contains(option.label, @typed))

  <div class="senders">
    <label for="senders">"Teams and campaigns"</label>
    <MultiSelect
      id="senders"
      chosen={@senders.map(option_for)}
      options={@offered}
      placeholder={if @senders.is_empty() { "All marketing" } else { "Add another" }}
      no_options="No team or campaign has that name."
      on.search={@typed = value}
      on.change={@senders = value.filter_map(sender_for)}
    >
      view row(option) {
        if sender_for(option) is some(:team(team)) {
          <span class="team">
            <TeamIcon team={team}/><b>{team.label}</b><small class="muted">"whole team"</small>
          </span>
        } else {
          <span class="campaign">{option.label}</span>
        }
      }
    </MultiSelect>
  </div>
}
