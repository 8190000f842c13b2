// The journal: a snapshot of the map, and then an entry for each write and move made since.
//
// An entry is one block, and is synced before the next is begun. So a crash can tear only the last
// entry, and a bad one anywhere else is damage.
//
// Two marks come before the entries, and say how many there must be, so that a journal that has
// been cut short is noticed. Each is a block, and they're written in turn, so a crash can tear only
// one.
import bytes { Bytes }
import io
import ./blocks { Reserved }
import ./costs { Costs }
import ./damage { Damaged }
import ./homes { Move }
import ./layout { Layout }
import ./resize_stage { ResizeStage }
import ./stamps { Stamps }
import ./turn { Turn }

// The promotions are those that rebuild the map from an empty one.
pub data Snapshot {
  layout: Layout,
  costs: Costs,
  promotions: List<Move>,
  stamps: Stamps = Stamps {},
  resize: ResizeStage? = none,
}

pub type Entry = wrote(page: Int, contents: List<u8>) | moved(Move)

// What a journal holds. The carried entries were saved with its snapshot, and the others later.
pub data Contents { snapshot: Snapshot, carried: List<Entry>, appended: List<Entry> }

pub fn Contents.entries(self) -> List<Entry> { @carried + @appended }

// Entries are sealed with a label that's new for each snapshot, because a power cut can leave a
// block of an older journal at the end of this one.
data Header {
  entry_label: u64,
  snapshot: Snapshot,
  carried: List<Entry> = [],
  has_marks: Bool = false,  // See older_formats.stet.
}

Header is Bytes { is_saved = true }
Entry is Bytes { is_saved = true }

const min_bytes_between_snapshots = 4 << 20
const marks_size = 2 * blocks.size

pub unique type Journal { file: io.File, entry_label: u64, header_size: Int, end: Int }
  claim @end >= @header_size + marks_size

// Atomically puts a new journal at the path, in place of any that's there. The entries that it
// carries are saved with the snapshot, and are read back ahead of any that are appended.
//
// An existing journal is never appended to. Its end may be torn, or after a failed sync may read
// back without being on the disk.
pub fn start(turn: Turn, name: Literal, snapshot: Snapshot, carried: [Entry] = []) -> Journal {
  header = Header { entry_label: Random.bytes(8).load_be64(0), snapshot, carried, has_marks: true }
  sealed = blocks.seal(Reserved.journal_header.label, bytes.encode(header))
  mark = seal_mark(header.entry_label, 0)
  turn.save(name, concat([sealed, mark, mark]))
  Journal {
    file: turn.open_to_write(name),
    entry_label: header.entry_label,
    header_size: sealed.size,
    end: sealed.size + marks_size,
  }
}

// Whether `start` made this file for a new store, whose map fits in one block.
pub fn is_draft(file: io.File) -> Bool {
  block = file.read_exact(0, blocks.size) else return false
  blocks.unseal(Reserved.journal_header.label, block) is not none
}

// Changes no file. The snapshot is durable by then, but the last entry may not be.
pub fn read(turn: Turn, name: Literal) -> Contents {
  claim if succeeds { io.Folder.sync returned _ }

  saved = turn.read(name)
  payload = blocks.unseal(Reserved.journal_header.label, saved)
    else fail Damaged { what: "the journal's map fails its checksum" }
  header = bytes.try_decode<Header>(payload)
    else fail Damaged { what: "the journal's map is in an unknown format" }
  appended = read_appended(header, saved[blocks.sealed_size(payload.size)..])

  // The last run may have renamed this file into place without making the name durable.
  turn.sync_names()

  Contents { snapshot: header.snapshot, carried: header.carried, appended }
}

fn mark_label(entry_label: u64) -> u64 { ~entry_label }

fn seal_mark(entry_label: u64, entries: Int) -> List<u8> {
  blocks.seal(mark_label(entry_label), u64(entries).be_bytes())
}

// Reads what follows the header.
fn read_appended(header: Header, saved: [u8]) -> List<Entry> {
  label = header.entry_label
  if not header.has_marks { return read_entries(label, saved) }
  if saved.size < marks_size { fail Damaged { what: "the journal has been cut short" } }

  marks = [0, blocks.size].filter_map(at => blocks.unseal(mark_label(label), saved[at..])?.be64(0))
  promised = marks.max() else fail Damaged { what: "the journal's marks fail their checksums" }
  entries = read_entries(label, saved[marks_size..])
  if u64(entries.size) < promised { fail Damaged { what: "the journal has been cut short" } }
  entries
}

fn read_entries(label: u64, saved: [u8]) -> List<Entry> {
  var entries = List<Entry>()
  for at in 0..saved.size by blocks.size {
    payload = blocks.unseal(label, saved[at..]) else {
      if at + blocks.size >= saved.size { break }
      fail Damaged { what: "entry {entries.size + 1} of the journal fails its checksum" }
    }

    entry = bytes.try_decode<Entry>(payload)
      else fail Damaged { what: "entry {entries.size + 1} of the journal is in an unknown format" }
    entries.push(entry)
  }

  entries
}

// The entry is durable once this returns. If it fails, the entry may or may not be there when the
// journal is next read, and nothing more may be appended.
pub fn Journal.append(edit self, entry: Entry) {
  claim if succeeds { io.File.write_at(_, old @end, _) returned _ }
  claim if succeeds {
    after io.File.write_at returned _ { io.File.sync returned _ }
  }

  // The entry goes in the block after the last one, and only a mark is overwritten.
  claim before io.File.write_at(file, at, block) {
    spec is_mark = at == old @header_size or at == old @header_size + 4096
    file.name == old @file.name
      and if at == old @end {
        any bytes.encode<Entry>(saved) returned payload {
          saved == entry and blocks.seal(old @entry_label, payload) returned block
        }
      } else {
        is_mark
      }
  }

  claim before io.File.sync(file) { file.name == old @file.name }
  claim if succeeds { @end == old @end + 4096 }

  block = blocks.seal(@entry_label, bytes.encode(entry))
  if block.size != blocks.size { panic("an entry fits in one block") }

  @mark_earlier_entries()
  @file.write_at(@end, block)
  @file.sync()
  @end += blocks.size
}

// This is synced along with the next entry, so it can vouch only for those before that one.
fn Journal.mark_earlier_entries(self) {
  entries = @appended_bytes() / blocks.size
  @file.write_at(@header_size + entries % 2 * blocks.size, seal_mark(@entry_label, entries))
}

fn Journal.appended_bytes(self) -> Size { @end - @header_size - marks_size }

// A large map waits for more entries, so that rewriting it is never most of the work.
pub fn Journal.is_long(self) -> Bool {
  @appended_bytes() >= max(min_bytes_between_snapshots, @header_size)
}
