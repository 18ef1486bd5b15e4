// The list that a team registers: its files, each as a run of pieces.
import codec
import server/store

pub const max_piece_size = 1 << 20
pub const max_pieces = 2_048
const max_files = 64

pub type PieceSize = Int where 1 <= it <= max_piece_size

// A piece is known by its size and its SHA-256 digest together.
pub data Piece { size: PieceSize, digest: [u8; 32] }
pub Piece is Ordered

// An organizer may save a file under this name, so it can't be a path or look like an option.
pub type FileName = Text where is_file_name(it)

pub data File { name: FileName, pieces: List<Piece> }
pub File is store.Row { name as "file_name" }  // The format hashes `name` and `pieces` alike.

// Nothing may be empty, or a list that was cut short could be a complete entry at once, and
// displace a real one.
pub data Manifest { files: List<File> }
  where 1 <= files.size <= max_files and files.all(file => file.pieces.size >= 1)

fn is_file_name(text: Str) -> Bool {
  1 <= text.size <= 100
    and text[0] is not '.' | '-'
    and text.bytes.all(c => c is 'a'..='z' | 'A'..='Z' | '0'..='9' | '.' | '-' | '_')
}

// Reads SIZE:DIGEST, where the digest is in hex.
pub fn Piece.parse(word: Str) -> Piece? {
  (size, hex) = word.cut(':')
  bytes = try codec.from_hex(try hex)
  if bytes.size != 32 { return none }
  var digest: [u8; 32] = [0; 32]
  for i in 0..32 { digest[i] = bytes[i] }

  Piece { size: try PieceSize.of(try size.parse_digits(10)), digest }
}

pub fn Piece.text(self) -> Text { "{@size}:{codec.hex(@digest)}" }

pub fn File.size(self) -> Int { @pieces.sum(piece => piece.size) }

// Reads each file's name, followed by its pieces in order.
pub fn Manifest.parse(words: [Str]) -> Manifest? {
  var files = List<File>()
  for word in words {
    if word.has(':') {
      if files.is_empty() { return none }
      files[files.size - 1].pieces.push(try Piece.parse(word))
    } else {
      if files.size == max_files or files.any(file => file.name == word) { return none }
      files.push(File { name: try FileName.of(word), pieces: [] })
    }
  }

  if files.is_empty() or files.any(file => file.pieces.is_empty()) { return none }
  if words.size - files.size > max_pieces { return none }
  Manifest { files }
}

// Returns the pieces in order, each only once, since one upload serves for all of its uses.
pub fn Manifest.distinct_pieces(self) -> List<Piece> {
  claim every piece: Piece { result.count_of(piece) == Int(@lists(piece)) }

  var pieces = Set<Piece>()
  for file in @files { pieces.extend(file.pieces) }

  pieces.keys()
}

pub spec fn Manifest.lists(self, piece: Piece) -> Bool {
  any file in @files { file.pieces.has(piece) }
}

// What claims count in place of `distinct_pieces`.
pub spec fn Manifest.each_piece_once(self) -> [Piece] {
  opaque

  claim every piece: Piece { result.count_of(piece) == Int(@lists(piece)) }

  without_repeats(@files.flat_map(file => file.pieces))
}

spec fn without_repeats(pieces: [Piece]) -> [Piece] {
  claim every piece: Piece { result.count_of(piece) == Int(pieces.has(piece)) }

  last = pieces.last() else return []
  earlier = pieces[..pieces.size - 1]
  if earlier.has(last) { without_repeats(earlier) } else { without_repeats(earlier) + [last] }
}
