// The pieces' bytes, which are kept beside the store, in a folder for each team.
import codec
import error
import io
import sha256
import ./accounts { TeamName }
import ./manifest { Piece }
import ./rejection { Rejection }

pub type PieceFiles { folder: Path }

// Shows that a piece's bytes matched it and are safely on disk. Only `save` makes one.
pub type Saved { pub readonly team: TeamName, pub readonly piece: Piece }

pub fn PieceFiles.open(data: Path, roster: [TeamName]) -> PieceFiles {
  folder: Path = "{data}/pieces"
  for team in roster { io.make_folders("{folder}/{team}") }

  PieceFiles { folder }
}

pub fn PieceFiles.save(self, team: TeamName, piece: Piece, bytes: [u8]) -> Saved {
  claim before io.save(_, data, _) {
    data.size == piece.size and sha256.sha256(data) == piece.digest
  }

  claim if succeeds {
    io.save returned _ and result.team == team and result.piece == piece
  }

  if not matches(piece, bytes) { fail Rejection.mismatch }
  io.save(@path(team, piece), bytes)
  Saved { team, piece }
}

// Checks the bytes again, so that a damaged file isn't passed off as the team's work.
pub fn PieceFiles.load(self, team: TeamName, piece: Piece) -> List<u8> {
  claim if succeeds {
    result.size == piece.size and sha256.sha256(result) == piece.digest
  }

  path = @path(team, piece)
  bytes = io.read(path, max_bytes: piece.size)
  if not matches(piece, bytes) { fail error.other("{path} is damaged") }
  bytes
}

// Returns whether a piece of the largest size could be saved now.
pub fn PieceFiles.has_room(self) -> Bool {
  probe: Path = "{@folder}/probe.tmp"  // No team's name has a dot.
  {
    io.save(probe, List.filled(manifest.max_piece_size, u8(0)))
    io.remove(probe)
  } catch _ {
    return false
  }

  true
}

fn PieceFiles.path(self, team: TeamName, piece: Piece) -> Path {
  "{@folder}/{team}/{codec.hex(piece.digest)}"
}

fn matches(piece: Piece, bytes: [u8]) -> Bool {
  bytes.size == piece.size and sha256.sha256(bytes) == piece.digest
}
