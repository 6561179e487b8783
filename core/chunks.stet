// Joins the pieces that a full line never splits, so that wrapping needn't look at each of them.
part of wrap

// The pieces in start..end. They add width to a line that ends with them, which includes any
// hyphen, and advance to one that goes on.
pub data Chunk { start: Size, end: Size, width: Size, advance: Size, ends_line: Bool }

// A full line never ends at a hyphen that it may not add, or at one that's wider than going on to
// the next chunk's end. So a word with no hyphen to use is one chunk, however many parts it has.
pub fn Passage.chunks(self) -> List<Chunk> {
  require @pieces.last()?.joint is not some(:hyphen(_))
  claim @has_chunks(result)

  var chunks = List<Chunk>()
  chunks.reserve(@pieces.size)
  for at, piece in reverse @pieces {
    invariant every i, chunk in chunks {
      @is_chunk(chunk) and chunk.end == if i == 0 { @pieces.size } else { chunks[i - 1].start }
    }

    invariant at == (chunks.last()?.start else @pieces.size)

    advance = piece.width + piece.gap
    if edit chunks.last() is some(rest) and not @can_end_with(piece, piece.gap + rest.width) {
      rest = Chunk {
        ..rest,
        start: at,
        width: advance + rest.width,
        advance: advance + rest.advance,
      }
    } else {
      width = piece.width + piece.hyphen_width()
      chunks.push(Chunk {
        start: at,
        end: at + 1,
        width,
        advance,
        ends_line: piece.joint is :forced_break,
      })
    }
  }

  chunks.reverse()
  chunks
}

// Whether a line may end with this piece, if that leaves it this much room.
fn Passage.can_end_with(self, piece: Piece, spare: Int) -> Bool {
  :hyphen(width) = piece.joint else return true
  @may_hyphenate and width <= spare
}

// However the passage is broken, some line is at least this wide.
pub fn Passage.least_room(self, chunks: [Chunk]) -> Int {
  proved require @has_chunks(chunks)
  claim result == 0 or @is_stuck_in(result - 1)

  var most = 0
  for chunk in chunks { most = max(most, chunk.width) }

  most
}

// The chunks have every piece once, in order.
pub spec fn Passage.has_chunks(self, chunks: [Chunk]) -> Bool {
  @start_of(chunks, 0) == 0
    and every i, chunk in chunks { @is_chunk(chunk) and chunk.end == @start_of(chunks, i + 1) }
}

spec fn Passage.start_of(self, chunks: [Chunk], at: Int) -> Int {
  if 0 <= at < chunks.size { chunks[at].start } else { @pieces.size }
}

// The chunk is measured rightly, and a full line that gets to it takes all of it or none.
spec fn Passage.is_chunk(self, chunk: Chunk) -> Bool {
  opaque

  @may_be_line(chunk.start, chunk.end)
    and chunk.width == @width_of(chunk.start, chunk.end)
    and chunk.advance == @bare_width(chunk.start, chunk.end) + @pieces[chunk.end - 1].gap
    and chunk.ends_line == (@pieces[chunk.end - 1].joint is :forced_break)
    and every room: Size { @line_end(chunk.start, room) == @line_end_by(chunk, room) }
}

// Where a line ends if it takes all of its first chunk or none.
spec fn Passage.line_end_by(self, chunk: Chunk, room: Int) -> Int {
  if room < chunk.width { return chunk.start }
  if chunk.ends_line { chunk.end } else { @line_end(chunk.end, room - chunk.advance) }
}
