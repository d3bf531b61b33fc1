import ./declaration
import ./fixtures { january }
import ./validity

expect validity.validate(desk_lamps(january(8))) succeeds

test "the example tells the same story whenever it's opened" {
  today = shifted(january(8), each(0, 5000))
  drafted = declaration.draft(desk_lamps(today), today)
  expect drafted.declared.size == 7
  expect drafted.left_out.map(it => "{it.model.name} lacks {it.lacks.size}")
    == ["A-220 lacks 1", "A-300 lacks 3", "A-301 lacks 3", "A-310 lacks 3", "A-400 lacks 2"]
}
