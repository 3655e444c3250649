// One piece, for the master or its apprentice.
import locale
import ../../src/model/order { Step }
import ../../src/stories { Contender, Story }
import ./drawings { Picture }
import ./layout { Heading, Shell }
import ./parts { euros, SkillBadges }
import ./steps { StepButtons }
import ./tickets { StageBadge, title }

table deed(step: Step) -> Str {
  :start     => "Begun"
  :finish    => "Marked finished"
  :send_back => "Sent back"
  :pass      => "Passed"
  :hand_over => "Handed over"
  :reassign  => "Reassigned"
  :cancel    => "Canceled"
}

view PieceScreen(id: Text) at "/pieces/{id}" in Shell {
  live story = await Server.stories.one(id)
  live ticket = @story.ticket

  <Heading title={title(@ticket)} note="Assigned to {@ticket.apprentice}">
    <StepButtons ticket={@ticket} steps={@ticket.steps}/>
  </Heading>
  <div class="with-aside">
    <div class="stack">
      <div class="card slip">
        <Picture drawing={@ticket.drawing}/>
        <div class="stack">
          <div class="row">
            <StageBadge stage={@ticket.stage}/>
            <span class="price end">{euros(@ticket.price)}</span>
          </div>
          if not @ticket.description.is_blank() { <p>{@ticket.description}</p> }
          <p class="customer">
            "For {@ticket.customer}"
            if @story.customer_email is some(email) { <span class="muted">" · {email}"</span> }
          </p>
          if not @ticket.wishes.is_blank() { <p class="quote">{@ticket.wishes}</p> }
          <SkillBadges names={@ticket.skills}/>
        </div>
      </div>
      <History story={@story}/>
    </div>
    if not @story.contenders.is_empty() {
      <Comparison apprentice={@ticket.apprentice} contenders={@story.contenders}/>
    }
  </div>
}

view History(story: Story) {
  <h2>"History"</h2>
  <ol class="history">
    <li>
      <strong>"Ordered by {story.ticket.customer}"</strong>
      <small class="muted">{locale.date_time(story.ticket.placed_at)}</small>
    </li>
    for i, entry in story.history key i {
      <li>
        <strong>"{deed(entry.step)} by {entry.by}"</strong>
        <small class="muted">{locale.date_time(entry.at)}</small>
        if not entry.remark.is_blank() { <p class="quote">{entry.remark}</p> }
      </li>
    }
  </ol>
}

view Comparison(apprentice: Str, contenders: [Contender]) {
  <div class="card stack">
    <h2>"Why {apprentice}?"</h2>
    <p class="muted">
      "This is how things stood when the piece was given out. Those with room come first. Among them the most unmet skills win, then the shorter queue, and then whoever was enrolled first."
    </p>
    <ol class="list contenders">
      for contender in contenders {
        <li>
          <div>
            <span>{contender.name}</span>
            <small>
              "{contender.gain.with_noun("unmet skill", "unmet skills")}, {contender.queue} in the queue"
            </small>
          </div>
          if not contender.has_room { <span class="badge warning">"No room"</span> }
          if contender.is_chosen { <span class="badge success">"Chosen"</span> }
        </li>
      }
    </ol>
  </div>
}
