// The PUT command, which takes one piece.
import server/listener
import ./accounts { TeamName }
import ./manifest { Piece }
import ./piece_files { PieceFiles }
import ./state { database }

// Returns once the piece is stored.
pub fn put(edit connection: listener.Connection, files: PieceFiles, team: TeamName, piece: Piece) {
  if not database.state().submissions.needs(team, piece) { return }
  connection.send("GO\n")
  saved = files.save(team, piece, connection.read_exact(piece.size))
  state.change((state, now) => state.submissions.accept(saved, now))
}
