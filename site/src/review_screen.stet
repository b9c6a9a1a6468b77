// Where editors decide on the sightings that fall outside their seasons.
import icons { Icon }
import widgets/tabs
import ../../src/queue { Queue }
import ./accept_small { AcceptSmall }
import ./author_emails { EmailLookup }
import ./case_card { CaseCard }
import ./layout { Layout }
import ./sightings_table { SightingsTable }

table Pile | label: Str {
  waiting  | "Waiting"
  strays   | "Strays"
}

view ReviewScreen(edit pile: Pile = :waiting) at "/review" in Layout {
  live waiting = await Server.queue.next_cases()

  <title>"Review"</title>
  <header>
    <hgroup>
      <h1>"Seen out of season"</h1>
      <p>
        "Accept an extension to cover the sighting, or mark it as a stray and leave the seasons alone. One that's far outside them may start a new season."
      </p>
    </hgroup>
  </header>
  <div>
    <tabs.Tabs
      id="pile"
      aria-label="Sightings to review"
      items={Pile.all}
      selected={@pile}
      on.select={@pile = value}
    >
      view label(choice) { {choice.label} }
    </tabs.Tabs>
    <tabs.Panel id="pile">
      match @pile {
        :waiting => <div class="stack">
          <AcceptSmall count={@waiting.small_count} plan={@waiting.small_plan}/>
          <Cases waiting={@waiting}/>
        </div>
        :strays => <SightingsTable scope={:strays} empty="There are no strays."/>
      }
    </tabs.Panel>
  </div>
}

view Cases(waiting: Queue) {
  var emails = Map<Text, Text>()

  <EmailLookup sighting_ids={waiting.cases.map(it => it.line.id)} emails={edit @emails}/>
  <div class="stack">
    if waiting.total == 0 {
      <div class="empty">
        <Icon name={icons.calendar_check}/>
        <h2>"Nothing is waiting"</h2>
        <p>"When a member sees something out of season, you'll find it here."</p>
      </div>
    }
    for case in waiting.cases key case.line.id {
      <CaseCard case={case} email={@emails.get(case.line.id)}/>
    }
    if waiting.total > waiting.cases.size {
      <p class="muted">
        "{waiting.total - waiting.cases.size} more will appear as you decide on these."
      </p>
    }
  </div>
}
