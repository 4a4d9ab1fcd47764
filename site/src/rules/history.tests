import ./deal { DealId }
import ./helpers { anns_move, board_of, elm }
import ./what_if { Supposition }

fn collapses(ids: [DealId]) -> WhatIf { Map.of(ids, id => (id, Supposition { collapses: true })) }

test "a saved change that ends part of the what-if leaves the rest in its place" {
  (before, after) = (anns_move(), board_of([elm()], []))
  var history = History()
  history.suppose(collapses([1, 2]))
  history.record(before, collapses([1]))
  expect history.undo(after) == before and history.what_if() == collapses([1])
  expect history.undo(before) is none and history.what_if().is_empty() and not history.can_undo()
  expect history.redo(before) is none and history.what_if() == collapses([1])
  expect history.redo(before) == after and not history.can_redo()
}

test "a what-if that's older than every saved change that's kept can still be undone" {
  var history = History()
  history.suppose(collapses([1]))
  for _ in 0..205 { history.record(anns_move(), collapses([1])) }
  for _ in 0..200 { expect history.undo(anns_move()) is not none }
  expect history.undoes_what_if() and history.what_if() == collapses([1])
  expect history.undo(anns_move()) is none and not history.can_undo()
}
