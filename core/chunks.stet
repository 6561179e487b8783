// Joins the pieces that a full line never splits, so that wrapping needn't look at each of them.
part of wrap

// The pieces in start..end. They add width to a line that ends with them, which includes any
// hyphen, and advance to one that goes on.
data Chunk { start: Size, end: Size, width: Size, advance: Size, ends_line: Bool }

// A full line never ends at a hyphen that it may not add, or at one that's wider than going on to
// the next chunk's end. So a word with no hyphen to use is one chunk, however many parts it has.
//
// This works backward, since whether a piece ends a chunk depends on the width of the chunk after
// it.
fn chunks_of(pieces: [Piece], may_hyphenate: Bool) -> List<Chunk> {
  // The last piece always ends a chunk, so a line has to be able to end there without a hyphen.
  require pieces.last()?.joint is not some(:hyphen(_))
  claim are_chunks_of(result, pieces, may_hyphenate)

  var chunks = List<Chunk>()
  chunks.reserve(pieces.size)
  for at, piece in reverse pieces {
    invariant every i, chunk in chunks {
      chunk.is_chunk_of(pieces, may_hyphenate)
        and chunk.end == if i == 0 { pieces.size } else { chunks[i - 1].start }
    }

    invariant at == (chunks.last()?.start else pieces.size)

    advance = piece.width + piece.gap
    if edit chunks.last() is some(rest)
        and not piece.ends_chunk(may_hyphenate, piece.gap + rest.width) {
      rest = Chunk {
        ..rest,
        start: at,
        width: advance + rest.width,
        advance: advance + rest.advance,
      }
    } else {
      width = piece.width + piece.hyphen_width()
      chunks.push(Chunk {
        start: at,
        end: at + 1,
        width,
        advance,
        ends_line: piece.joint is :forced_break,
      })
    }
  }

  chunks.reverse()
  chunks
}

// Whether a full line can end with this piece, if going on to the next chunk's end would add
// onward_width. A line with room for a hyphen that's wider than that has room to go on.
fn Piece.ends_chunk(self, may_hyphenate: Bool, onward_width: Int) -> Bool {
  :hyphen(width) = @joint else return true
  may_hyphenate and width <= onward_width
}

// However the passage is broken, some line is at least this wide.
pub fn Passage.room_needed(self) -> Int {
  claim result == 0 or @is_stuck_in(result - 1)

  var most = 0
  for chunk in @chunks { most = max(most, chunk.width) }

  most
}

// Each full line takes at least one chunk, so there are never more lines than this.
pub fn Passage.most_full_lines(self) -> Size { @chunks.size }

// The chunks have every piece once, in order.
spec fn are_chunks_of(chunks: [Chunk], pieces: [Piece], may_hyphenate: Bool) -> Bool {
  opaque

  chunk_start(chunks, pieces, 0) == 0 and every i, chunk in chunks {
    chunk.is_chunk_of(pieces, may_hyphenate) and chunk.end == chunk_start(chunks, pieces, i + 1)
  }
}

spec fn chunk_start(chunks: [Chunk], pieces: [Piece], at: Int) -> Int {
  if 0 <= at < chunks.size { chunks[at].start } else { pieces.size }
}

spec fn Passage.start_of(self, at: Int) -> Int { chunk_start(@chunks, @pieces, at) }

// The chunk is measured rightly, and a full line that gets to it takes all of it or none.
spec fn Chunk.is_chunk_of(self, pieces: [Piece], may_hyphenate: Bool) -> Bool {
  opaque

  may_be_line(pieces, may_hyphenate, @start, @end)
    and @width == width_of(pieces, @start, @end)
    and @advance == bare_width(pieces, @start, @end) + pieces[@end - 1].gap
    and @ends_line == (pieces[@end - 1].joint is :forced_break)
    and every room: Size {
      line_end(pieces, may_hyphenate, @start, room)
        == @line_end_if_whole(pieces, may_hyphenate, room)
    }
}

// Where a line that starts with this chunk ends, if it takes all of the chunk or none.
spec fn Chunk.line_end_if_whole(self, pieces: [Piece], may_hyphenate: Bool, room: Int) -> Int {
  if room < @width { return @start }
  if @ends_line { @end } else { line_end(pieces, may_hyphenate, @end, room - @advance) }
}
