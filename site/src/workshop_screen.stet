// The master's first screen, with every piece that's in the building, and the waiting list.
import ../../src/products
import ../../src/records
import ../../src/workshop
import ./layout { Heading, Shell }
import ./parts { euros }
import ./record { fullness }
import ./setup_screens { Checklist }
import ./tickets { TicketList }
import ./waiting_table { WaitingTable }

view WorkshopScreen() at "/workshop" in Shell {
  live board = await Server.workshop.board()
  live catalog = await Server.products.list()
  live waiting = await Server.workshop.waiting()
  live everyone = await Server.records.everyone()
  live limited = @everyone.filter(it => it.presence is not :left and it.limit is not none)
  live making = @board.filter(it => it.stage is :queued | :started | :sent_back)
  live finished = @board.filter(it => it.stage is :finished)
  live passed = @board.filter(it => it.stage is :passed)

  <Heading title="Workshop"/>
  <Checklist has_products={not @catalog.is_empty()} has_apprentices={not @everyone.is_empty()}/>
  <dl class="stats">
    <div>
      <dt>"Products on offer"</dt>
      <dd>"{@catalog.count(it => it.availability is :on_offer)}"</dd>
    </div>
    <div>
      <dt>"Apprentices taking orders"</dt>
      <dd>"{@everyone.count(it => it.takes_orders)}"</dd>
    </div>
    <div><dt>"Due at collection"</dt><dd>{euros(@passed.sum(it => it.price))}</dd></div>
  </dl>
  if not @limited.is_empty() {
    <p class="badges benches">
      for apprentice in @limited {
        <a class="badge" href="/apprentices/{apprentice.id}">
          "{apprentice.name}: {fullness(apprentice)}"
        </a>
      }
    </p>
  }
  <div class="columns">
    <TicketList
      id="to-inspect"
      heading="To inspect"
      tickets={@finished}
      empty="Nothing is waiting for you."
      shows_apprentice={true}
    />
    <TicketList
      id="to-make"
      heading="On the benches"
      tickets={@making}
      empty="Nothing is being made."
      shows_apprentice={true}
    />
    <TicketList
      id="to-collect"
      heading="Ready to collect"
      tickets={@passed}
      empty="Nothing is waiting for a customer."
      shows_apprentice={true}
    />
  </div>
  if not @waiting.is_empty() { <WaitingTable requests={@waiting}/> }
}
