import ./helpers { board_of, home, needing, today }

test "a link needs two different deals, and is only made once" {
  var board = board_of([home(), home()], [(1, 2)])
  expect board.link(1, 2) fails Refusal.already_linked
  expect board.link(1, 1) fails Refusal.funds_itself
  expect board.link(9, 1) fails Refusal.missing
  board.link(2, 1)
  board.unlink(1, 2)
  expect board.links == [Link { sale: 2, purchase: 1 }]
}

test "a link that's revised keeps its place" {
  var board = board_of([home(), home(), home()], [(1, 2), (1, 3)])
  board.revise_link(Link { sale: 1, purchase: 2, limit: 5, amount: 5 })
  expect board.links == [Link { sale: 1, purchase: 2, limit: 5 }, Link { sale: 1, purchase: 3 }]
}

test "a removed deal takes its links with it, and its id isn't used again" {
  var board = board_of([home(), home(), home()], [(1, 2), (2, 3)])
  board.remove([3])
  expect board.links == [Link { sale: 1, purchase: 2 }]
  expect board.add(home()) == 4
}

test "an edit can't close a deal" {
  var board = board_of([home()], [])
  expect board.revise(1, Deal { ..home(), stage: :closed, day: today }) fails Refusal.needs_closing
}

test "a file that breaks a rule isn't read" {
  board = board_of([home(), Deal { ..needing(0), stage: :inspected }], [(1, 2)])
  saved = json.encode(board)
  expect json.try_decode<Board>(saved) == board
  expect json.try_decode<Board>(saved.replace("inspected", "closed")) is none
  expect json.try_decode<Board>(saved.replace(`"sale":1`, `"sale":7`)) is none
}
