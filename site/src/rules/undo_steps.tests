// Any offices will do, so long as each number has its own.
fn numbered(number: Int) -> Office { Office(1 + number) }

type Setting = Int where 0 <= it <= 2
type Event = press(Setting) | slide(is_limit: Bool, to: Setting) | let_go | take_back | forget

// The model keeps every setting that the game has passed through, each with the gesture that left
// it. It drops a gesture's settings only when Undo looks at them.
test "undo goes back to the start of the latest gesture that changed the game" (
  events: List<Event>,
) {
  var steps = UndoSteps(), office = numbered(0)
  var left = List<(Int, Office)>(), gesture = 0, held: Slider? = none
  for event in events {
    (next, slider): (Office, Slider?) = match event {
      :press(to) => (numbered(to), none)
      :slide(is_limit, to) => (numbered(to), if is_limit { :limit } else { :threshold })
      else => (copy office, none)
    }

    steps.add(office, next, slider)
    if next != office {
      if slider is none or slider != held { gesture += 1 }
      left.push((gesture, office))
      (office, held) = (next, slider)
    }

    match event {
      :press(_) | :slide(_, _) => continue
      :let_go => steps.end_slide()
      :forget => {
        steps.forget()
        left.clear()
      }
      :take_back => {
        var expected = copy office
        while expected == office and not left.is_empty() {
          first = left.partition_point(it => it.0 < left[left.size - 1].0)
          expected = left[first].1
          left.truncate(first)
        }

        is_step = expected != office
        expect steps.can_undo() == is_step and steps.take_back(edit office) == is_step
        expect office == expected
      }
    }

    held = none
  }
}

test "undo remembers 1,000 steps, and a slide that's no step pushes none out" {
  last_stop = each(1000, 7)
  var steps = UndoSteps()
  for threshold in 0..1000 {
    steps.add(numbered(threshold), numbered(threshold + 1), none)
  }

  steps.add(numbered(1000), numbered(5), :threshold)
  var office = numbered(last_stop), count = 0
  steps.add(numbered(5), office, :threshold)
  while steps.take_back(edit office) { count += 1 }
  expect count == 1000 and office == numbered(if last_stop == 1000 { 0 } else { 1 })
}
