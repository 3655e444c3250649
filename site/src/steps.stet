// The buttons that move a piece on, and what each asks first.
import calls { Seen }
import widgets/dialog
import widgets/toasts
import ../../src/model/order { Remark, Step }
import ../../src/pieces { Ticket }
import ../../src/workshop { Successor }
import ./parts { euros, SkillBadges }
import ./remark_form { RemarkField, RemarkForm }
import ./tickets { title }

table step_label(step: Step) -> Str {
  :start     => "Begin"
  :finish    => "Mark finished"
  :send_back => "Send back"
  :pass      => "Pass"
  :hand_over => "Hand over"
  :reassign  => "Reassign"
  :cancel    => "Cancel order"
}

pub view StepButtons(ticket: Ticket, steps: [Step]) {
  live decision = calls.deciding_on(ticket.version)
  var asking: Step? = none

  // The piece may move to another list as this is saved, so what's said afterward is read first.
  fn take_step(step: Step, remark: Remark) {
    notice = notice_after(ticket, step)
    await Server.pieces.advance(@decision.seen, step, remark)
    @asking = none
    toasts.show(notice, kind: :success)
  }

  fn reassign(choice: Reassignment) {
    notice = notice_after(ticket, :reassign)
    await Server.pieces.reassign(@decision.seen, choice.successor, choice.remark)
    @asking = none
    toasts.show(notice, kind: :success)
  }

  if not steps.is_empty() {
    <div class="row steps">
      for step in steps key step {
        <button
          class.primary={
            step is :pass | :start or (step is :finish and ticket.stage is not :queued)
          }
          aria-label="{step_label(step)}: {title(ticket)}"
          on.click={
            if step is :start | :finish { await take_step(step, "") } else { @asking = step }
          }
        >
          {step_label(step)}
        </button>
      }
    </div>
  }
  if @asking is some(step) {
    <dialog.Dialog aria-label={step_label(step)} on.close={@asking = none}>
      if step is :reassign {
        <Reassigning ticket={ticket} on.confirm={await reassign(value)} on.close={@asking = none}/>
      } else {
        <StepForm
          ticket={ticket}
          step={step}
          on.confirm={await take_step(step, value)}
          on.close={@asking = none}
        >
          <StepQuestion ticket={ticket} step={step}/>
        </StepForm>
      }
    </dialog.Dialog>
  }
}

view StepForm(ticket: Ticket, step: Step, children: view(), on.confirm: Remark, on.close) {
  fn confirm(remark: Remark) { await on.confirm(remark) }

  // allow(unchecked-edit): The remark starts blank, and is only added to the history.
  <RemarkForm
    accept={step_label(step)}
    is_destructive={step is :cancel}
    on.submit={await confirm(form)}
    on.close={on.close()}
  >
    <h2>"{step_label(step)}: {title(ticket)}"</h2>
    children()
  </RemarkForm>
}

view StepQuestion(ticket: Ticket, step: Step) {
  match step {
    :send_back => <RemarkField label="What needs more work?" name="remark" required/>
    :cancel => <RemarkField label="Why? The customer will read this." name="remark" required/>
    :pass => {
      <p>"It will count in {ticket.apprentice}'s record for these skills. This can't be undone."</p>
      <SkillBadges names={ticket.skills}/>
      <RemarkField label="A word for the apprentice, if you like" name="remark"/>
    }
    :start | :finish | :reassign => {}
    :hand_over => {
      <p>"{ticket.customer} owes " <strong>{euros(ticket.price)}</strong> " for the materials."</p>
      <RemarkField label="A note, if you like" name="remark"/>
    }
  }
}

data Reassignment { remark: Remark, successor: Seen<Text?> }

view Reassigning(ticket: Ticket, on.confirm: Reassignment, on.close) {
  live successor = Server.workshop.successor(ticket.id)

  if @successor is some(successor) {
    <ReassignForm
      ticket={ticket}
      successor={successor}
      on.confirm={await on.confirm(value)}
      on.close={on.close()}
    />
  } else {
    <p class="muted">"Finding out who is next in line…"</p>
  }
}

// Who is next in line can change while the piece itself doesn't, so that's a decision of its own.
view ReassignForm(ticket: Ticket, successor: Successor, on.confirm: Reassignment, on.close) {
  live decision = calls.deciding_on(successor.id)

  <StepForm
    ticket={ticket}
    step={:reassign}
    on.confirm={await on.confirm(Reassignment { remark: value, successor: @decision.seen })}
    on.close={on.close()}
  >
    if successor.name is some(name) {
      <p>
        "It will go to "
        <strong>{name}</strong>
        ", who is next in line for it. The practice will count for them, and not for {ticket.apprentice}."
      </p>
    } else {
      <p class="alert warning">"There's nobody else to give it to."</p>
    }
    <RemarkField label="A note for them, if you like" name="remark"/>
  </StepForm>
}

fn notice_after(ticket: Ticket, step: Step) -> Text {
  match step {
    :start => "You've begun {title(ticket)}."
    :finish => "{title(ticket)} is waiting for the master."
    :send_back => "{title(ticket)} is back with {ticket.apprentice}."
    :pass => "{title(ticket)} has passed."
    :hand_over => "{title(ticket)} has been collected."
    :reassign => "{title(ticket)} has been reassigned."
    :cancel => "{title(ticket)} has been canceled."
  }
}
