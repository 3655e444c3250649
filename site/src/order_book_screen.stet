// Every order that there has been, to search, sort and filter.
import fields
import locale
import extra/data_table { DataTable }
import ../../src/model/catalog { Euros }
import ../../src/pieces { Ticket }
import ../../src/workshop
import ./layout { Heading, Shell }
import ./parts { euros }
import ./tickets { stage_label }

data Line {
  id: Text,
  number: Int,
  product: Text,
  customer: Text,
  wishes: Text,
  apprentice: Text,
  stage: Text,
  placed_at: Moment,
  price: Euros,
}

Line is fields.Fields

fn Line.new(ticket: Ticket) -> Line {
  Ticket { id, number, name, customer, wishes, apprentice, stage, placed_at, price, .. } = ticket
  Line {
    id,
    number,
    product: name,
    customer,
    wishes,
    apprentice,
    stage: stage_label(stage),
    placed_at,
    price,
  }
}

view OrderBookScreen() at "/order-book" in Shell {
  live all = await Server.workshop.order_book()
  live columns = [
    data_table.column("number", "No.", width: 80),
    data_table.column("product", "Product", filter: true),

    // An order from the counter has its customer's name among the wishes.
    data_table.column("customer", "Customer", also_shows: ["wishes"]),
    data_table.column("apprentice", "Apprentice", filter: true),
    data_table.column("stage", "Stage", filter: true),
    data_table.column("placed_at", "Ordered", searchable: false),
    data_table.column("price", "Materials", numeric: true, searchable: false),
  ]
  live table = data_table.table(
    @all.map(ticket => Line(ticket)),
    line => line.id,
    @columns,
    default_sort: "-number",
  )

  <Heading title="Order book" note="Every order, including those that were collected or canceled."/>
  <DataTable table={@table} label="Orders" empty="Nobody has ordered anything yet.">
    view cell(line, field) {
      match field {
        "product" => <a class="row-link" href="/pieces/{line.id}">{line.product}</a>
        "customer" => <div class="customer">
          {line.customer} <small class="muted">{line.wishes}</small>
        </div>
        "placed_at" => "{locale.moment_date(line.placed_at)}"
        "price" => "{euros(line.price)}"
        else => "{@table.cell_text(line, field)}"
      }
    }
  </DataTable>
}
