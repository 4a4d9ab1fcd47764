// Which dialog is open.
import ./rules/deal { DealId }

pub type Panel = details(DealId) | adding | editing(DealId) | restoring

pub var open: Panel? = none

pub fn show(panel: Panel) { @open = panel }

pub fn hide() { @open = none }

// The deal whose closing is being recorded. That dialog opens on top of any other.
pub var closing: DealId? = none

pub fn ask_to_close(id: DealId) { @closing = id }

pub fn stop_closing() { @closing = none }
