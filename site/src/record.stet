// The drawing of an apprentice's skill record.
import ../../src/records { Record, RecordLine }

pub view Summary(record: Record) {
  <p class="summary">
    if record.to_practice > 0 and record.practiced == record.to_practice {
      <strong class="success">"All practice passed"</strong>
    } else {
      <strong>"{record.practiced} of {record.to_practice} practices passed"</strong>
    }
    <span class="muted">" · {fullness(record)} in the queue"</span>
  </p>
}

// How full their bench is, such as "2 of 3".
pub fn fullness(record: Record) -> Text {
  if record.limit is some(limit) { "{record.queue} of {limit}" } else { "{record.queue}" }
}

// One notch for each time that the skill should be practiced. The children go after its name.
pub view SkillLine(line: RecordLine, children: view()) {
  <div class="skill-line">
    <div class="skill">{line.skill} children()</div>
    <div class="notches" aria-hidden="true">
      for i in 0..line.target {
        <i
          class.passed={i < line.passed}
          class.assigned={line.passed <= i < line.passed + line.assigned}
        ></i>
      }
    </div>
    <small class="tally muted">{tally_text(line)}</small>
  </div>
}

fn tally_text(line: RecordLine) -> Text {
  passed: Text = if line.passed > line.target or line.target == 0 {
    "{line.passed} passed, {line.target} needed"
  } else {
    "{line.passed} of {line.target} passed"
  }

  if line.assigned == 0 { passed } else { "{passed}, {line.assigned} assigned" }
}

pub view Legend() {
  <p class="legend muted" aria-hidden="true">
    <span><i class="passed"></i>"Passed"</span>
    <span><i class="assigned"></i>"Assigned"</span>
    <span><i></i>"Still needed"</span>
  </p>
}
