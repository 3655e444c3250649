// The master's list of skills, each with the number of times that it should be practiced.
import calls
import editing { Draft }
import icons { Icon }
import widgets/dialog
import ../../src/skills { ListedSkill }
import ./catalog_layout { Catalog }
import ./layout { Field }

view SkillsScreen() at "/catalog/skills" in Catalog {
  live listed = await Server.skills.list()

  <p class="muted">"Say how many times each apprentice should practice every skill."</p>
  if @listed.is_empty() {
    <p class="empty">"No skills yet. Add the first one below, such as sawing or planing."</p>
  }
  <ul class="list">
    for row in @listed { <SkillRow row={row}/> }
  </ul>
  <form
    class="card inline-form"
    on.submit={
      _ = await Server.skills.add(form)
      form.reset()
    }
  >
    <Field label="New skill" name="name" placeholder="Cutting dovetails" required/>
    <Field label="Times to practice" name="target" inputmode="numeric" value="3" required/>
    <button class="primary">"Add skill"</button>
  </form>
}

view SkillRow(row: ListedSkill) {
  live name = row.skill.name
  live decision = calls.deciding_on(row.skill)
  var is_editing = false

  <li tabindex="-1">
    if @is_editing {
      <SkillEditor row={row} on.close={@is_editing = false}/>
    } else {
      <div>
        <strong>{@name}</strong>
        if row.products.is_empty() {
          <small class="warning">"No listed product exercises this yet."</small>
        } else {
          <small>{row.products.join(", ")}</small>
        }
      </div>
      <span class="skill-target number">{row.skill.target.with_noun("time", "times")}</span>
      <button class="ghost icon" aria-label="Edit {@name}" on.click={@is_editing = true}>
        <Icon name={icons.pencil}/>
      </button>
      <button
        class="ghost icon"
        aria-label="Remove {@name}"
        on.click={
          detail = "It will disappear from every apprentice's record."
          if await dialog.confirm("Remove {@name}?", detail, "Remove", is_destructive: true) {
            await Server.skills.remove(row.id, @decision.seen)
          }
        }
      >
        <Icon name={icons.trash}/>
      </button>
    }
  </li>
}

view SkillEditor(row: ListedSkill, on.close) {
  var draft = Draft.of(row.skill)

  <form
    class="inline-form"
    edits={edit @draft}
    key={row.id}
    on.submit={
      await Server.skills.update(row.id, form)
      on.close()
    }
  >
    <Field label="Skill" value={edit @draft.name} required/>
    <Field label="Times" inputmode="numeric" value={edit @draft.target} required autofocus/>
    <button class="primary">"Save"</button>
    <button type="button" on.click={on.close()}>"Cancel"</button>
  </form>
}
