// The waiting list on the master's board.
import fields
import extra/data_table { DataTable }
import widgets/dialog
import widgets/relative_time { RelativeTime }
import widgets/toasts
import ../../src/model/order { Remark }
import ../../src/workshop { WaitingRequest }
import ./remark_form { RemarkField, RemarkForm }

data Line { id: Text, product: Text, customer: Text, wishes: Text, asked_at: Moment, state: Text }

Line is fields.Fields

const unneeded = "Nobody needs it"

fn Line.new(request: WaitingRequest) -> Line {
  WaitingRequest { id, name, customer, wishes, asked_at, is_needed } = request
  state = if is_needed { "Waiting for room" } else { unneeded }
  Line { id, product: name, customer, wishes, asked_at, state }
}

// The requests come with the oldest first.
pub view WaitingTable(requests: [WaitingRequest]) {
  live columns = [
    data_table.column("product", "Product", filter: true),
    data_table.column("customer", "Customer", also_shows: ["wishes"]),
    data_table.column("asked_at", "Asked", searchable: false),
    data_table.column("state", "Status", filter: true),
    data_table.actions_column("Actions", width: 110),
  ]
  live table = data_table.table(requests.map(it => Line(it)), line => line.id, @columns)
  live stuck = requests.count(it => not it.is_needed)
  var declining_id: Text? = none

  <div id="waiting" class="stack">
    <h2>"Waiting list" <span class="count muted">" {requests.size}"</span></h2>

    // They may be on a later page of the table.
    if @stuck > 0 {
      <p class="alert warning">
        "{@stuck.with_noun("request is", "requests are")} for practice that nobody who is taking orders needs any more."
      </p>
    }
    <DataTable table={@table} label="Waiting list">
      view cell(line, field) {
        match field {
          "customer" => <div class="customer">
            {line.customer} <small class="muted">{line.wishes}</small>
          </div>
          "asked_at" => <RelativeTime at={line.asked_at} is_past={true}/>
          "state" => <span class="badge" class.warning={line.state == unneeded}>{line.state}</span>
          "actions" => <button
            class="small"
            aria-label="Decline {line.product} for {line.customer}"
            on.click={@declining_id = line.id}
          >
            "Decline"
          </button>
          else => "{@table.cell_text(line, field)}"
        }
      }
    </DataTable>
  </div>
  if requests.first_where(it => @declining_id == it.id) is some(request) {
    <DeclineDialog request={request} on.close={@declining_id = none}/>
  }
}

view DeclineDialog(request: WaitingRequest, on.close) {
  fn decline(reason: Remark) {
    notice: Text = "{request.customer}'s request has been declined."
    await Server.workshop.decline(request.id, reason)
    toasts.show(notice, kind: :success)
  }

  <dialog.Dialog aria-label="Decline" on.close={on.close()}>
    <RemarkForm
      key={request.id}
      accept="Decline request"
      is_destructive={true}
      on.submit={await decline(form)}
      on.close={on.close()}
    >
      <hgroup><h2>"Decline: {request.name}"</h2><p>"For {request.customer}"</p></hgroup>
      <RemarkField label="Why? The customer will read this." name="reason" required/>
    </RemarkForm>
  </dialog.Dialog>
}
