// The file that holds the pages of every index, each in a slot of one block.
import bytes { Bytes }
import crc
import io
import ./damage { Damaged }
import ./page { Page, page_size }
import ./slots { Slot, Slots }

// The checksum is kept with the pointer and not in the block, so a stale or misplaced page fails
// it.
pub data Place { slot: Slot, checksum: u32 }
pub Place is Bytes

pub type PageFile { file: io.File, slots: Slots }

// `committed` has the slot of every page in the last commit.
pub fn PageFile.open(folder: Path, committed: [Slot]) -> PageFile {
  file = io.open_to_write("{folder}/pages")
  slots = Slots.new(committed)

  // Blocks past the end may be from a failed sync, and can't be trusted until they're cut off.
  needed_size = slots.count() * page_size
  size = file.size()
  if size < needed_size { fail Damaged.page }
  if size > needed_size { file.resize(needed_size) }
  PageFile { file, slots }
}

pub fn PageFile.read_page(self, place: Place) -> Page {
  block = @file.read_exact(Int(place.slot) * page_size, page_size) else fail Damaged.page
  if crc.crc32c(0, block) != place.checksum { fail Damaged.page }
  Page.decode(block) else fail Damaged.page
}

pub fn PageFile.write_page(edit self, page: Page) -> Place {
  // No write touches a committed page, or the latest copy of another one.
  claim before io.File.write_at(_, at, data) {
    at % page_size == 0
      and data.size == page_size
      and not (old @slots).is_protected(at / page_size)
      and not (old @slots).is_live(at / page_size)
  }

  block = page.encode()
  slot = @slots.allocate()
  @file.write_at(Int(slot) * page_size, block)
  Place { slot, checksum: crc.crc32c(0, block) }
}

pub fn PageFile.release(edit self, place: Place) { @slots.release(place.slot) }

pub fn PageFile.sync(self) { @file.sync() }

pub fn PageFile.mark_committed(edit self) { @slots.mark_committed() }
