// The steps that Undo can take back, and where one ends and the next begins.
import extra/undo
import ./office { Office }

pub type Slider = price(house: Size) | threshold | limit

// A slide may yet come back to where it began, so it only joins the history once it has ended.
data Slide { slider: Slider, start: Office, is_step: Bool }

pub type UndoSteps { history: undo.History<Office>, slide: Slide? = none }
  claim @history.max_steps == 1000

pub fn UndoSteps.new() -> UndoSteps { UndoSteps { history: undo.History<Office>.new() } }

pub fn UndoSteps.can_undo(self) -> Bool { @slide?.is_step == true or @history.can_undo() }

// Notes a move. Those of one `slider` are a single step until its slide ends.
pub fn UndoSteps.add(edit self, before: Office, after: Office, slider: Slider?) {
  // A move that changes nothing is no step, and nor is a slide that has come back to its start.
  claim if after.is_same_game(before) { identical(self, old self) }
  claim if old @slide is some(slide)
      and slider == slide.slider
      and not after.is_same_game(before)
      and after.is_same_game(slide.start) {
    identical(@history, old @history) and @can_undo() == @history.can_undo()
  }

  // A press or a new slide that changes the game leaves a step to take back at once.
  spec is_new_step = slider is none or slider != old @slide?.slider
  claim if is_new_step and not after.is_same_game(before) { @can_undo() }

  if after.is_same_game(before) { return }
  if slider != @slide?.slider { @end_slide() }
  if slider is some(moved) {
    start = copy (@slide?.start else before)
    @slide = Slide { slider: moved, start, is_step: not after.is_same_game(start) }
  } else {
    @history.record(before)
  }
}

pub fn UndoSteps.end_slide(edit self) {
  claim @slide is none
  claim if old @slide?.is_step != true { identical(@history, old @history) }

  if @slide.take() is some(slide) and slide.is_step { @history.record(slide.start) }
}

// Returns false if there's no step.
pub fn UndoSteps.take_back(edit self, edit office: Office) -> Bool {
  claim result == old @can_undo()
  claim if not result { identical(office, old office) }
  claim if old @slide is some(slide) and slide.is_step { identical(office, slide.start) }

  @end_slide()
  @history.undo(edit office)
}

pub fn UndoSteps.forget(edit self) {
  claim not @can_undo()

  @slide = none
  @history.clear()
}
