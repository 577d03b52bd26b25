// The ways to look at the played month, as tabs.
import widgets/tabs
import ../state/player { Report }
import ./crowding_table { CrowdingTable }
import ./inboxes { Inboxes }
import ./score_tables { CampaignTable, CustomerTable }

pub view Results() {
  <tabs.Tabs
    id="results"
    aria-label="Results"
    items={Report.all}
    selected={player.report}
    on.select={player.show(value)}
  >
    view label(report) { {report.label} }
  </tabs.Tabs>
  <tabs.Panel id="results" class="report">
    match player.report {
      :inboxes => <Inboxes/>
      :crowding => <CrowdingTable/>
      :campaigns => <CampaignTable/>
      :customers => <CustomerTable/>
    }
  </tabs.Panel>
}
