// Which dialog is open.
import ./rules/deal { DealId }

pub type Panel = details(DealId) | adding | editing(DealId)

pub var open: Panel? = none

pub fn show(panel: Panel) { @open = panel }

pub fn hide() { @open = none }
