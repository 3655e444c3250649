// Pieces as the workshop sees them.
import widgets/relative_time { RelativeTime }
import ../../src/model/order { Stage }
import ../../src/pieces { Ticket }
import ./drawings { Picture }
import ./parts { SkillBadges }
import ./steps { StepButtons }

pub table stage_label(stage: Stage) -> Str {
  :queued    => "Not begun"
  :started   => "Being made"
  :finished  => "To inspect"
  :sent_back => "Sent back"
  :passed    => "Passed"
  :collected => "Collected"
  :canceled  => "Canceled"
}

pub view StageBadge(stage: Stage) {
  <span
    class="badge stage"
    class.primary={stage is :finished}
    class.warning={stage is :sent_back}
    class.success={stage is :passed}
  >
    {stage_label(stage)}
  </span>
}

pub fn title(ticket: Ticket) -> Text { "{ticket.name} no. {ticket.number}" }

pub view TicketCard(ticket: Ticket, shows_apprentice: Bool = false) {
  live is_stranded =
    ticket.steps.has(:reassign) and (ticket.presence is not :present or ticket.is_with_invitee)

  // The rest are on the piece's own screen.
  live usual_steps =
    ticket.steps.filter(step => step is not :cancel and (step is not :reassign or @is_stranded))

  <li class="card ticket" tabindex="-1">
    <Picture drawing={ticket.drawing}/>
    <div class="heading">
      <h3><a href="/pieces/{ticket.id}">{title(ticket)}</a></h3>
      <small class="people muted">
        if shows_apprentice { <span>"By {ticket.apprentice}"</span> }
        <span>"For {ticket.customer}"</span>
      </small>
      <p>
        <StageBadge stage={ticket.stage}/>
        <small class="muted"><RelativeTime at={ticket.changed_at} is_past={true}/></small>
      </p>
    </div>
    if not shows_apprentice {
      if not ticket.description.is_blank() { <p>{ticket.description}</p> }
      <SkillBadges names={ticket.skills}/>
    }
    if not ticket.wishes.is_blank() { <p class="quote">{ticket.wishes}</p> }
    if ticket.stage is :sent_back { <p class="alert warning remark">{ticket.to_mend}</p> }
    if @is_stranded {
      <p class="danger">
        if ticket.presence is :left {
          "{ticket.apprentice} has left the workshop."
        } else if ticket.is_with_invitee {
          "{ticket.apprentice} hasn't accepted their invitation."
        } else {
          "{ticket.apprentice} is away."
        }
      </p>
    }
    <StepButtons ticket={ticket} steps={@usual_steps}/>
  </li>
}

// A titled list of pieces.
pub view TicketList(
  heading: Str,
  tickets: [Ticket],
  empty: Str,
  shows_apprentice: Bool = false,
  ...div,
) {
  <div class="stack tickets" ...>
    <h2>{heading} <span class="count muted">" {tickets.size}"</span></h2>
    if tickets.is_empty() {
      <p class="empty">{empty}</p>
    } else {
      <ul>
        for ticket in tickets {
          <TicketCard ticket={ticket} shows_apprentice={shows_apprentice}/>
        }
      </ul>
    }
  </div>
}
