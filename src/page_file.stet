// The file that holds the pages of every index, each in a slot of one block.
import bytes { Bytes }
import crc
import io
import ./damage { Damaged }
import ./page { Page, page_size }
import ./slots { Slot, Slots }

pub const file_name = "pages"

// The checksum is kept with the pointer and not in the block, so a stale or misplaced page fails
// it.
pub data Place { slot: Slot, checksum: u32 }
pub Place is Bytes

pub type PageFile {
  file: io.File,
  pub readonly slots: Slots,

  // The page that this run last wrote to each slot, or read from it.
  pub readonly seen: ProofOnly<SpecMap<Slot, Page>> = proof_only(SpecMap<Slot, Page>()),

  // What the claims on rows assume of the disk: each read so far gave the page that was last seen
  // in its slot, or a sorted page if an earlier run wrote it.
  pub readonly is_faithful: ProofOnly<Bool> = proof_only(true),
}

spec fn is_expected(page: Page, last_seen: Page?) -> Bool {
  if last_seen is some(seen) { identical(page, seen) } else { page.is_sorted() }
}

// `committed` has the slot of every page in the last commit.
pub fn PageFile.open(folder: io.Folder, committed: [Slot]) -> PageFile {
  claim if succeeds {
    result.seen.is_empty()
      and result.is_faithful
      and (every slot in committed {
        result.slots.is_protected(slot) and result.slots.is_live(slot)
      })
      and every j in 0..committed.size {
        every i in 0..j { committed[i] != committed[j] }
      }
  }

  file = folder.open_to_write(file_name)
  slots = Slots.new(committed)

  // Blocks past the end may be from a failed sync, and can't be trusted until they're cut off.
  needed_size = slots.count() * page_size
  size = file.size()
  if size < needed_size { fail Damaged.page }
  if size > needed_size { file.resize(needed_size) }
  PageFile { file, slots }
}

// Opens the file again as `open` does, after other runs may have had the store but made no commit.
pub fn PageFile.resume(edit self, folder: io.Folder, committed: [Slot]) {
  @file = PageFile.open(folder, committed).file
}

pub fn open_to_read(folder: io.Folder) -> io.File {
  folder.open(file_name) catch io.Error { reason: :missing, .. } { fail Damaged.page }
}

pub fn read_place(file: io.File, place: Place) -> Page {
  block = file.read_exact(Int(place.slot) * page_size, page_size) else fail Damaged.page
  if crc.crc32c(0, block) != place.checksum { fail Damaged.page }
  Page.decode(block) else fail Damaged.page
}

pub fn PageFile.read_page(edit self, place: Place) -> Page {
  // The page is the one in that slot's block, and the block has the checksum that was saved for it.
  claim if succeeds {
    any io.File.read_exact(_, at, _) returned some(block) {
      at == place.slot * page_size
        and crc.crc32c(0, block) == place.checksum
        and result.is_in(block)
    }
  }

  claim if succeeds { identical(@seen, (old @seen).with_entry(place.slot, result)) }
  claim if succeeds {
    @is_faithful == (old @is_faithful and is_expected(result, (old @seen).get(place.slot)))
  }

  claim identical(@slots, old @slots)

  page = read_place(@file, place)
  @is_faithful = proof_only(@is_faithful and is_expected(page, @seen.get(place.slot)))
  @seen = proof_only(@seen.with_entry(place.slot, page))
  page
}

pub fn PageFile.write_page(edit self, page: Page) -> Place {
  // No write touches a committed page, or the latest copy of another one.
  claim before io.File.write_at(_, at, data) {
    at % page_size == 0
      and data.size == page_size
      and not (old @slots).is_protected(at / page_size)
      and not (old @slots).is_live(at / page_size)
  }

  claim if succeeds {
    any io.File.write_at(_, at, block) returned _ {
      at == result.slot * page_size
        and crc.crc32c(0, block) == result.checksum
        and page.is_in(block)
    }
  }

  claim if succeeds { identical(@seen, (old @seen).with_entry(result.slot, page)) }
  claim @is_faithful == old @is_faithful
  claim if succeeds {
    not (old @slots).is_live(result.slot) and every slot: Int {
      @slots.is_live(slot) == (slot == result.slot or (old @slots).is_live(slot))
    }
  }

  claim every slot: Int { @slots.is_protected(slot) == (old @slots).is_protected(slot) }

  block = page.encode()
  slot = @slots.allocate()
  @file.write_at(Int(slot) * page_size, block)
  @seen = proof_only(@seen.with_entry(slot, page))
  Place { slot, checksum: crc.crc32c(0, block) }
}

pub fn PageFile.release(edit self, place: Place) { @slots.release(place.slot) }

pub fn PageFile.sync(self) { @file.sync() }

pub fn PageFile.mark_committed(edit self) { @slots.mark_committed() }
