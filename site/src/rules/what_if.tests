import ./helpers { board_of, home, today }

test "a what-if changes only the open deals that it names" {
  var board = board_of([home(), home(), home()], [])
  board.close(1, today, today)
  supposition = Supposition { day: today + 3, cut: 300_000.01, collapses: true }
  supposed = suppose(board, Map.of([1, 2, 9], id => (DealId(id), supposition)))
  expect supposed.deals.values() == [
    board.deal(1),
    Deal { ..board.deal(2), day: today + 3, price: 0, has_collapsed: true },
    board.deal(3),
  ]
}

fn about(harm: Harm) -> Trouble { Trouble { deal: 1, household: "Ames", harm } }

test "a trouble is compared with the same one before" {
  before = [about(:short(5)), about(:late(3))]
  expect trend(about(:short(5.01)), before) == :worse
  expect trend(about(:short(5)), before) == :same
  expect trend(about(:late(2)), before) == :better
  expect trend(about(:late(none)), before) == :worse
  expect trend(about(:underwater(5)), before) == :new
  expect trend(Trouble { ..about(:short(5)), deal: 2 }, before) == :new
  expect solved(before, [about(:late(1))], board_of([home()], [])) == [about(:short(5))]
}
