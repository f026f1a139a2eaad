// The store as of its last commit, read without writing anything. A page is merged in memory for as
// long as it's being visited, and its changes stay waiting. The caller locks the folder.
import io
import ./backlog
import ./damage { Damaged }
import ./directory { Directory, PageId }
import ./journal
import ./page { Page }
import ./page_file
import ./walk { RowRange, Walk }

pub type Snapshot {
  folder: read io.Folder,
  pub readonly directory: Directory,
  pub readonly page_reads: Int = 0,
}

pub fn Snapshot.open(folder: io.Folder) -> Snapshot {
  claim never uses files except [files.read]

  Snapshot { folder, directory: Directory.replay(journal.read_only(folder)) }
}

// Visits the rows that are in the range, in order.
pub fn Snapshot.scan<E>(edit self, range: RowRange, visit: fn([u8]) fails E) {
  claim never uses files except [files.read, visit]

  if @directory.page_count(range.index) == 0 { return }  // The store's `init` didn't finish.

  file = page_file.open_to_read(@folder)
  var walk = Walk.new(range)
  while walk.next_page(@directory) is some(id) {
    page = @merged_page(file, id)
    @page_reads += 1
    walk.visit_rows(page, visit)
  }
}

fn Snapshot.merged_page(self, file: io.File, id: PageId) -> Page {
  // This is the committed page, with each of its waiting changes applied once, oldest first.
  claim if succeeds {
    any page_file.read_place(_, place) returned stored {
      @directory.state(id).leaf?.place == place
        and (not stored.is_sorted() or every row: List<u8> {
          result.has(row)
            == backlog.is_present_after(@directory.state(id).waiting, row, stored.has(row))
        })
    }
  }

  place = @directory.leaf(id).place else panic("a committed page has been written")
  var page = page_file.read_place(file, place)
  @directory.check_and_merge(id, edit page)
  page
}
