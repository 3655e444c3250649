// A piece as the workshop sees it, with the buttons for whatever the viewer may do to it.
import calls
import widgets/dialog
import widgets/relative_time { RelativeTime }
import widgets/toasts
import ../../src/model/order { Remark, Stage, Step }
import ../../src/pieces { Ticket }
import ./drawings { Picture }
import ./parts { euros, SkillBadges }

pub table stage_label(stage: Stage) -> Str {
  :queued    => "Not begun"
  :started   => "Being made"
  :finished  => "To inspect"
  :sent_back => "Sent back"
  :passed    => "Passed"
  :collected => "Collected"
  :canceled  => "Canceled"
}

table step_label(step: Step) -> Str {
  :start     => "Begin"
  :finish    => "Mark finished"
  :send_back => "Send back"
  :pass      => "Pass"
  :hand_over => "Hand over"
  :cancel    => "Cancel order"
}

pub view StageBadge(stage: Stage) {
  <span
    class="badge stage"
    class.primary={stage is :finished}
    class.warning={stage is :sent_back}
    class.success={stage is :passed}
  >
    {stage_label(stage)}
  </span>
}

pub fn title(ticket: Ticket) -> Text { "{ticket.name} no. {ticket.number}" }

pub view TicketCard(ticket: Ticket, shows_apprentice: Bool = false) {
  <li class="card ticket" tabindex="-1">
    <Picture drawing={ticket.drawing}/>
    <div class="heading">
      <h3><a href="/pieces/{ticket.id}">{title(ticket)}</a></h3>
      <small class="people muted">
        if shows_apprentice { <span>"By {ticket.apprentice}"</span> }
        <span>"For {ticket.customer}"</span>
      </small>
      <p>
        <StageBadge stage={ticket.stage}/>
        <small class="muted"><RelativeTime at={ticket.changed_at} is_past={true}/></small>
      </p>
    </div>
    if not shows_apprentice { <SkillBadges names={ticket.skills}/> }
    if not ticket.wishes.is_blank() { <p class="quote">{ticket.wishes}</p> }
    if ticket.stage is :sent_back { <p class="alert warning remark">{ticket.to_mend}</p> }
    <StepButtons ticket={ticket} steps={ticket.steps.filter(step => step is not :cancel)}/>
  </li>
}

pub view StepButtons(ticket: Ticket, steps: [Step]) {
  live decision = calls.deciding_on(ticket.version)
  var asking: Step? = none

  // The piece may move to another list as this is saved, so what's said afterward is read first.
  fn take_step(step: Step, remark: Remark) {
    notice = notice_after(ticket, step)
    await Server.pieces.advance(@decision.seen, step, remark)
    @asking = none
    toasts.show(notice, kind: :success)
  }

  if not steps.is_empty() {
    <div class="row steps">
      for step in steps key step {
        <button
          class.primary={
            step is :pass | :start or (step is :finish and ticket.stage is not :queued)
          }
          aria-label="{step_label(step)}: {title(ticket)}"
          on.click={
            if step is :start | :finish { await take_step(step, "") } else { @asking = step }
          }
        >
          {step_label(step)}
        </button>
      }
    </div>
  }
  if @asking is some(step) {
    <dialog.Dialog aria-label={step_label(step)} on.close={@asking = none}>
      <form on.submit={await take_step(step, form)}>
        <h2>"{step_label(step)}: {title(ticket)}"</h2>
        <StepQuestion ticket={ticket} step={step}/>
        <footer>
          <button class={if step is :cancel { "danger" } else { "primary" }}>
            {step_label(step)}
          </button>
          <button type="button" on.click={@asking = none}>"Not now"</button>
        </footer>
      </form>
    </dialog.Dialog>
  }
}

view StepQuestion(ticket: Ticket, step: Step) {
  match step {
    :send_back => <RemarkField label="What needs more work?" required/>
    :cancel => <RemarkField label="Why? The customer will read this." required/>
    :pass => {
      <p>"It will count in {ticket.apprentice}'s record for these skills. This can't be undone."</p>
      <SkillBadges names={ticket.skills}/>
      <RemarkField label="A word for the apprentice, if you like"/>
    }
    else => {
      <p>"{ticket.customer} owes " <strong>{euros(ticket.price)}</strong> " for the materials."</p>
      <RemarkField label="A note, if you like"/>
    }
  }
}

view RemarkField(label: Str, ...textarea) {
  <div><label>{label} <textarea name="remark" rows="3" autofocus ...></textarea></label></div>
}

fn notice_after(ticket: Ticket, step: Step) -> Text {
  match step {
    :start => "You've begun {title(ticket)}."
    :finish => "{title(ticket)} is waiting for the master."
    :send_back => "{title(ticket)} is back with {ticket.apprentice}."
    :pass => "{title(ticket)} has passed."
    :hand_over => "{title(ticket)} has been collected."
    :cancel => "{title(ticket)} has been canceled."
  }
}

// A titled list of pieces.
pub view TicketList(
  heading: Str,
  tickets: [Ticket],
  empty: Str,
  shows_apprentice: Bool = false,
  ...div,
) {
  <div class="stack tickets" ...>
    <h2>{heading} <span class="count muted">" {tickets.size}"</span></h2>
    if tickets.is_empty() {
      <p class="empty">{empty}</p>
    } else {
      <ul>
        for ticket in tickets {
          <TicketCard ticket={ticket} shows_apprentice={shows_apprentice}/>
        }
      </ul>
    }
  </div>
}
