// A board as a file.
import json { Json }
import ./board { Board }

// The one field has no default, so that some other JSON file can't be taken for an empty board.
data Backup { linked_home_closings: Board }

Backup is Json

pub fn write(board: Board) -> Text { json.encode(Backup { linked_home_closings: board }) }

// This is none for a file that isn't a backup, or whose board breaks a rule.
pub fn parse(text: Str) -> Board? { json.try_decode<Backup>(text)?.linked_home_closings }
