// How a step down or up is put into words, in an outlook or a preview.
import json { Json }
import /src/serving { Step }
import /src/state { State }

pub data StepReply is Json { graphic: Text, story: Text, from: Text, to: Text }

pub fn reply_for(state: State, step: Step) -> StepReply {
  state.graphics.read(step.graphic, graphic => StepReply {
    graphic: step.graphic,
    story: graphic.story,
    from: graphic.versions[step.from].name,
    to: graphic.versions[step.to].name,
  }) else panic("a planned graphic exists")
}
