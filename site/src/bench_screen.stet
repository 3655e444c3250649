// An apprentice's own pieces and skill record.
import ../../src/pieces { Ticket }
import ../../src/records
import ./layout { Heading, Shell }
import ./record { Legend, SkillLine, Summary }
import ./tickets { StageBadge, TicketList, title }

view BenchScreen() at "/bench" in Shell {
  live mine = await Server.records.mine()
  live bench = await Server.pieces.bench(none)

  <Heading title="My bench" note="Orders come to you when you have the most to learn from them."/>
  if @mine.presence is :away {
    <p class="alert warning">"The master has marked you as away, so you get no new orders."</p>
  }
  <div class="with-aside">
    <Bench tickets={@bench}/>
    <div class="stack">
      <h2>"My skill record"</h2>
      <div class="card stack">
        <Summary record={@mine}/>
        for line in @mine.lines { <SkillLine line={line}/> }
        <Legend/>
      </div>
    </div>
  </div>
}

// One apprentice's pieces. Those that were sent back come first, since someone has waited longest
// for them.
pub view Bench(tickets: [Ticket]) {
  live to_make = tickets
    .filter(it => it.stage is :queued | :started | :sent_back)
    .sorted_by(it => -Int(it.stage))
  live finished = tickets.filter(it => it.stage is :finished)
  live earlier = tickets.filter(it => it.stage is :passed | :collected | :canceled).reversed()

  <div class="stack bench">
    <TicketList
      id="to-make"
      heading="To make"
      tickets={@to_make}
      empty="Nothing to make right now."
    />
    if not @finished.is_empty() {
      <TicketList id="to-inspect" heading="Waiting for inspection" tickets={@finished} empty=""/>
    }
    if not @earlier.is_empty() {
      <div id="earlier" class="stack">
        <h2>"Earlier pieces"</h2>
        <ul class="list">
          for ticket in @earlier {
            <li>
              <div>
                <a href="/pieces/{ticket.id}">{title(ticket)}</a>
                <small>{ticket.skills.join(", ")}</small>
              </div>
              <StageBadge stage={ticket.stage}/>
            </li>
          }
        </ul>
      </div>
    }
  </div>
}
