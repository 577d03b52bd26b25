// Right of Way: build the clauses that share out a customer's inbox, and see what they do to a
// month of competing campaigns.
import icons { Icon }
import widgets/tooltips
import ./views/clause_list { ClauseList }
import ./views/inboxes { Inboxes }
import ./views/story { StoryDialog }

view Page() {
  <div class="app">
    <header>
      <h1><Icon name={icons.mails}/>"Right of Way"</h1>
      <p class="muted wide-only">"Five teams, one inbox. You decide whose email gets through."</p>
    </header>
    <ClauseList/>
    <main><Inboxes/></main>
    <StoryDialog/>
    <tooltips.Tooltips/>
  </div>
}
