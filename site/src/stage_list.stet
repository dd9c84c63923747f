// A descent's stages, and the stops between them. Nothing here knows why it stops.
import ../../share/descent { Stage }
import ../../share/wording

pub fn describe(stage: Stage) -> Text {
  "{wording.floors(stage.top, stage.bottom)}: {wording.day_and_times(stage.span())}"
}

// It's none if the stage at `index` is the first, or follows the one before at once.
pub fn stop_before(stages: [Stage], index: Int) -> Text? {
  if index == 0 or stages[index - 1].end() == stages[index].start { return none }
  "Stop at floor {stages[index - 1].bottom} until {wording.day_and_time(stages[index].start)}"
}

pub fn has_stop(stages: [Stage]) -> Bool {
  for index in 1..stages.size {
    if stop_before(stages, index) is not none { return true }
  }

  false
}

// A descent that's one stage needs no list. `beside` is given each stage's index.
pub view StageList(stages: List<Stage>, beside: view(Int)) {
  if stages.size > 1 {
    <ol class="stages" aria-label="Stages">
      for i, stage in stages key stage.top {
        if stop_before(stages, i) is some(stop) { <li class="stop"><span>{stop}</span></li> }
        <li><span>{describe(stage)}</span>beside(i)</li>
      }
    </ol>
  }
}
