// Follows a file that another program is adding lines to.
import io

// Reading a long log a piece at a time keeps the keys working meanwhile.
const piece_bytes = 1 << 20
const tail_bytes = 256

// A line is cut off here, so that a file with no line breaks can't fill the memory.
pub const max_line_bytes = 1024

pub data News {
  lines: List<List<u8>> = [],
  // The file no longer holds what was read before, so these lines are from its start.
  is_rewritten: Bool = false,
  has_more: Bool = false,
}

pub type Follower {
  offset: Size = 0,
  // The bytes just before `offset`. Comparing them notices a log that was emptied and has grown
  // back, which its size wouldn't, and accepts one that was replaced by a longer copy.
  tail: List<u8> = [],
  // The logger may be halfway through a line, and "1.4" isn't "1.402".
  unfinished: List<u8> = [],
}

pub fn Follower.new() -> Follower { Follower {} }

// Returns the whole lines that are new since the last call. After a failure, it can be called
// again.
pub fn Follower.poll(edit self, path: Path) -> News {
  // Opening a named pipe would freeze the screen until something wrote to it.
  if io.stat(path) is some(stat) and stat.kind is not :file {
    fail io.error(path, if stat.kind is :folder { :is_folder } else { :not_file })
  }

  file = io.open(path)
  is_rewritten = file.read_exact(@offset - @tail.size, @tail.size) != @tail
  var piece = List<u8>()
  file.read_with(if is_rewritten { 0 } else { @offset }, piece_bytes, bytes => piece.extend(bytes))

  if is_rewritten { self = Follower.new() }
  News { lines: @consume(piece), is_rewritten, has_more: piece.size == piece_bytes }
}

fn Follower.consume(edit self, piece: [u8]) -> List<List<u8>> {
  @offset += piece.size
  @tail = copy (@tail + piece.last_items(tail_bytes)).last_items(tail_bytes)

  var lines = List<List<u8>>(), rest = piece
  loop {
    (part, after) = rest.cut('\n')
    @unfinished.extend(part.first_items(max_line_bytes - @unfinished.size))
    rest = after else return lines
    lines.push(replace(edit @unfinished, []))
  }
}
