import ./helpers { board_of, due_in, home, needing, today }

fn standings(deals: [Deal], pairs: [(Int, Int)]) -> List<Standing> {
  forecast = Forecast(board_of(deals, pairs), today)
  forecast.board.deals.keys().map(id => forecast.standing(id))
}

test "a deal that's short holds up everything after it" {
  expect standings([home(), needing(100_000.01), home(), home()], [(1, 2), (2, 3), (3, 4)])
    == [:on_track, :short(0.01), :held_up(2), :held_up(2)]
}

test "a delay or a collapse is traced to where it began" {
  expect standings([due_in(9), due_in(4), due_in(6), due_in(-3)], [(1, 2), (2, 3)])
    == [:on_track, :pushed(1, 5), :pushed(1, 3), :overdue(3)]
  expect standings([Deal { ..home(), has_collapsed: true }, home(), home()], [(1, 2), (2, 3)])
    == [:collapsed, :stalled(1), :stalled(1)]
}

test "chains and circles are each listed once" {
  deals = [due_in(1), due_in(1), due_in(1), due_in(1), due_in(1)]
  forecast = Forecast(board_of(deals, [(3, 1), (4, 5), (5, 4)]), today)
  expect forecast.chains() == [[3, 1], [2], [4, 5]]
  expect forecast.joint_closings() == [[4, 5]]
}

test "a deal that's set for after its deadline isn't on track" {
  deals = [Deal { ..due_in(7), deadline: today + 7 }, Deal { ..due_in(7), deadline: today + 5 }]
  expect standings(deals, []) == [:on_track, :late(2)]
}

test "a deal that's moved past its deadline is late, and one that's moved anyway doesn't wait" {
  deals = [Deal { ..due_in(5), deadline: today + 6 }, due_in(7), due_in(5), due_in(4)]
  expect standings(deals, [(2, 3), (3, 4)]) == [:late(1), :on_track, :moved, :pushed(3, 3)]
}
