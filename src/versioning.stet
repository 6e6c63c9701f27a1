// The versions of a piece.
import ./policy { Edition, PieceName }

// A piece that a producer has put in the shared folder.
pub data Deposit { edition: Edition, name: PieceName }
