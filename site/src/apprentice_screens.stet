// The master's view of every apprentice's record, and of one at a time.
import avatar { Avatar }
import editing { Draft }
import icons { Icon }
import locale
import widgets/toasts
import ../../src/apprentices
import ../../src/model/catalog { Limit }
import ../../src/records { Record, RecordLine }
import ./bench_screen { Bench }
import ./layout { Field, Heading, Shell }
import ./record { Legend, SkillLine, Summary }
import ../../src/pieces

view ApprenticesScreen() at "/apprentices" in Shell {
  live everyone = await Server.records.everyone()
  live usual_limit = await Server.apprentices.usual_limit()
  live current = @everyone.filter(it => it.presence is not :left)
  live former = @everyone.filter(it => it.presence is :left)

  <Heading title="Apprentices" note="What each has passed, has been given, and still needs.">
    <a class="button" href="/people"><Icon name={icons.user_plus}/>"Invite an apprentice"</a>
  </Heading>
  <UsualLimitForm limit={@usual_limit}/>
  if @current.is_empty() {
    <p class="empty">"No apprentices yet. The shop opens once one has accepted your invitation."</p>
  } else {
    <Legend/>
  }
  <ul class="cards records">
    for apprentice in @current { <RecordCard apprentice={apprentice}/> }
  </ul>
  if not @former.is_empty() {
    <section>
      <h2>"Former apprentices"</h2>
      <ul class="list">
        for apprentice in @former {
          <li>
            <div><a href="/apprentices/{apprentice.id}">{apprentice.name}</a></div>
            <Summary record={apprentice}/>
          </li>
        }
      </ul>
    </section>
  }
}

view UsualLimitForm(limit: Limit?) {
  var draft = Draft.of(limit)

  <form
    class="card inline-form limit"
    edits={edit @draft}
    key={1}
    on.submit={
      await Server.apprentices.set_usual_limit(form)
      toasts.show("Saved.", kind: :success)
    }
  >
    <Field
      label="Usual bench limit"
      inputmode="numeric"
      value={edit @draft}
      placeholder="No limit"
    />
    <button>"Save limit"</button>
    <p class="muted">"An apprentice with this many pieces in their queue gets no new orders."</p>
  </form>
}

view RecordCard(apprentice: Record) {
  <li class="card">
    <div class="row">
      <Avatar name={apprentice.name}/>
      <h2><a href="/apprentices/{apprentice.id}">{apprentice.name}</a></h2>
      <span class="badges end">
        if apprentice.is_invited { <span class="badge warning">"Invited"</span> }
        if apprentice.presence is :away { <span class="badge warning">"Away"</span> }
      </span>
    </div>
    <Summary record={apprentice}/>
    for line in apprentice.lines { <SkillLine line={line}/> }
  </li>
}

view ApprenticeScreen(id: Text) at "/apprentices/{id}" in Shell {
  live apprentice = await Server.records.one(id)
  live bench = await Server.pieces.bench(id)
  live usual_limit = await Server.apprentices.usual_limit()

  <Heading
    title={@apprentice.name}
    note="Enrolled on {locale.moment_date(@apprentice.enrolled_at)}"
  >
    match @apprentice.presence {
      :present => <button on.click={await Server.apprentices.set_away(id, true)}>
        "Mark as away"
      </button>
      :away => <button on.click={await Server.apprentices.set_away(id, false)}>
        "Mark as back"
      </button>
      :left => <span class="badge">"Has left"</span>
    }
  </Heading>
  if @apprentice.is_invited and @apprentice.presence is not :left {
    <p class="alert warning">
      "{@apprentice.name} gets no orders until they've accepted their invitation."
    </p>
  }
  if @apprentice.presence is :away {
    <p class="alert warning">"{@apprentice.name} gets no new orders while they're away."</p>
  }
  <div class="with-aside">
    <Bench tickets={@bench}/>
    <div class="stack">
      <OwnLimitForm apprentice={@apprentice} usual={@usual_limit}/>
      <h2>"Skill record"</h2>
      <div class="card stack">
        <Summary record={@apprentice}/>
        for line in @apprentice.lines { <AdjustableLine apprentice_id={id} line={line}/> }
        <Legend/>
      </div>
    </div>
  </div>
}

view OwnLimitForm(apprentice: Record, usual: Limit?) {
  var draft = Draft.of(apprentice.own_limit)

  <form
    class="card inline-form limit"
    edits={edit @draft}
    key={apprentice.id}
    on.submit={
      await Server.apprentices.set_limit(apprentice.id, form)
      toasts.show("Saved.", kind: :success)
    }
  >
    <Field
      label="Their own bench limit"
      inputmode="numeric"
      value={edit @draft}
      placeholder={if usual is some(limit) { "Blank for the usual {limit}" } else { "No limit" }}
    />
    <button>"Save limit"</button>
  </form>
}

view AdjustableLine(apprentice_id: Str, line: RecordLine) {
  var is_editing = false

  <SkillLine line={line}>
    if line.own_target is not none { <span class="badge">"Usually {line.usual_target}"</span> }
    <button
      class="ghost icon small"
      aria-label="Change the number for {line.skill}"
      on.click={@is_editing = true}
    >
      <Icon name={icons.pencil}/>
    </button>
  </SkillLine>
  if @is_editing {
    <TargetEditor apprentice_id={apprentice_id} line={line} on.close={@is_editing = false}/>
  }
}

view TargetEditor(apprentice_id: Str, line: RecordLine, on.close) {
  var draft = Draft.of(line.own_target)

  <form
    edits={edit @draft}
    key={line.skill_id}
    on.submit={
      await Server.apprentices.set_target(apprentice_id, line.skill_id, form)
      on.close()
    }
  >
    <Field
      label="Their own number"
      inputmode="numeric"
      value={edit @draft}
      placeholder="Blank for the usual {line.usual_target}"
      autofocus
    />
    <footer>
      <button class="primary">"Save"</button>
      <button type="button" on.click={on.close()}>"Cancel"</button>
    </footer>
  </form>
}
