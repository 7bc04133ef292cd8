// How a section's stage is shown. Each has an icon and words as well as a color.
import icons { Icon }
import messages { translate }
import ../../src/reading { Choice, Stage, Standing }

pub fn is_answered(stage: Stage) -> Bool { stage is :waiting(_) | :witnessed(_) }

pub fn needs_witness(standing: Standing) -> Bool {
  standing.stage is :waiting(_) or standing.is_yes_waiting
}

pub fn stage_name(stage: Stage) -> Text {
  match stage {
    :unread => translate("Not read yet")
    :misunderstood => translate("Needs explaining")
    :understood => translate("Ready to answer")
    :waiting(:yes) => translate("Yes, needs a witness")
    :waiting(:no) => translate("No, needs a witness")
    :witnessed(:yes) => translate("Yes, witnessed")
    :witnessed(:no) => translate("No, witnessed")
  }
}

// A no is red at once, but a yes isn't green until it's witnessed.
fn tone(stage: Stage) -> Literal {
  match stage {
    :unread | :misunderstood | :understood => "undecided"
    :waiting(:yes) => "warning"
    :witnessed(:yes) => "success"
    :waiting(:no) | :witnessed(:no) => "danger"
  }
}

view StageIcon(stage: Stage) {
  match stage {
    :unread => <Icon name={icons.minus}/>
    :misunderstood | :understood => <Icon name={icons.message_circle}/>
    :waiting(:yes) => <Icon name={icons.hourglass}/>
    :witnessed(:yes) => <Icon name={icons.check}/>
    :waiting(:no) | :witnessed(:no) => <Icon name={icons.x}/>
  }
}

pub view StageBadge(stage: Stage) {
  <span class="badge {tone(stage)}"><StageIcon stage={stage}/>{stage_name(stage)}</span>
}

// For a list in which every answer is waiting for its witness.
pub view ChoiceBadge(choice: Choice) {
  <span class="badge {tone(:waiting(choice))}">
    <StageIcon stage={:waiting(choice)}/>
    if choice is :yes { {translate("Yes")} } else { {translate("No")} }
  </span>
}

// Goes beside a no, which stands until that yes is witnessed.
pub view WaitingYesBadge() {
  <span class="badge warning long">
    <StageIcon stage={:waiting(:yes)}/>{translate("A yes is waiting for a witness")}
  </span>
}

pub view StageMark(stage: Stage, section: Str) {
  live label = "{section}: {stage_name(stage)}"

  <span class="badge mark {tone(stage)}" role="img" aria-label={@label} data-tip={@label}>
    <StageIcon stage={stage}/>
  </span>
}
