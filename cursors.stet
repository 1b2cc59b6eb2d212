// Where a track has got to in its trail's ring of segments. trails.stet says what those hold.

pub const notes_per_segment = 4
pub const points_per_segment = notes_per_segment + 1

// A longer history keeps its older segments in an archive, which only grows as they come.
pub const max_ring_size = 7

pub type RingSize = Int where 0 <= it <= max_ring_size

// A track's place in its ring. The low bits say where its next note goes, and the rest are flags.
pub type Cursor = Int where 0 <= it < 256

pub const note_bits = 31

// The segment is complete, so the next reading leads to a checkpoint, and needs no note.
const between_segments = 32

// The ring has been filled at least once.
pub const wrapped = 64

// The checkpoint that's still to be written is a start.
pub const at_start = 128

pub const empty: Cursor = between_segments

pub inline fn needs_note(cursor: Cursor) -> Bool { (cursor & between_segments) == 0 }

// The next note is its segment's first, so the checkpoint is written along with it.
pub inline fn needs_checkpoint(cursor: Cursor) -> Bool {
  needs_note(cursor) & (note_at(cursor) == 0)
}

pub inline fn has_wrapped(cursor: Cursor) -> Bool { (cursor & wrapped) != 0 }

// Which of its ring's segments the next note goes in.
pub inline fn turn_at(cursor: Cursor) -> Int { (cursor & note_bits) / notes_per_segment }

// The same among every slot's segments.
pub inline fn segment_at(slot: Size, cursor: Cursor, ring_size: RingSize) -> Int {
  slot * ring_size + turn_at(cursor)
}

// Which of that segment's notes it is.
pub inline fn note_at(cursor: Cursor) -> Int { cursor & (notes_per_segment - 1) }

// The build checks this, and the proofs rely on it.
type Successors = List<[u8; 256]>
  where it.size == max_ring_size + 1 and every ring_size in 0..=max_ring_size {
    every cursor in 0..256 { it[ring_size][cursor] == successor(cursor, ring_size) }
  }

// For each size of ring, the cursor that comes after each one, when the point isn't a start.
pub const successors: Successors = List.filled_by(max_ring_size + 1, ring_size => {
  var row = [u8(0); 256]
  for cursor in 0..256 { row[cursor] = u8(successor(cursor, ring_size)) }
  row
})

pub fn successor(cursor: Cursor, ring_size: RingSize) -> Cursor {
  kept = cursor & (note_bits | wrapped)
  if not needs_note(cursor) { return kept }
  note = (cursor & note_bits) + 1
  moved = if note >= ring_size * notes_per_segment { wrapped } else { kept + 1 }
  if note % notes_per_segment == 0 { moved | between_segments } else { moved }
}

pub spec fn is_in_ring(cursor: Cursor, ring_size: Int) -> Bool {
  (cursor & note_bits) < ring_size * notes_per_segment
    and (needs_note(cursor) or note_at(cursor) == 0)
}
