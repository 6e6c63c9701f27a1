// The versions of a piece.
import ./policy { Edition, PieceName }

pub type Version = Int where it >= 1

// One version of a piece that a producer has put in the shared folder.
pub data Deposit { edition: Edition, name: PieceName, version: Version = 1 }
