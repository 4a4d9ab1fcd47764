import ./forecast { Forecast }
import ./helpers { today }
import ./troubles { find_all }

test "the sample has the same two troubles on every day of the week" {
  day: Day = today + each(0..7)
  expect find_all(Forecast(board(day), day)).map(trouble => trouble.harm.kind())
    == [:money, :housing]
}
