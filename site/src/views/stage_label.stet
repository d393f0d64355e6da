import ../simulation/stage { Stage }

pub view StageLabel(stage: Stage) {
  <span class="stage-label stage-{stage.name}">{stage.title}</span>
}
