// Lays a journal over one file's stored pages. That gives the pages of the journal's commit,
// however little of it has been installed.
import ./checkpoint { FileEntry, Journal }
import ./records { FileId, PageNumber }

pub type Overlay { journal: read Journal, pub readonly entry: read FileEntry }

// Returns none if the journal leaves that file as it is.
pub fn Overlay.of(journal: Journal, file: FileId) -> Overlay? {
  Overlay { journal, entry: try journal.entry_for(file) }
}

// Returns whether a page is the same whatever the file has there, if anything.
pub fn Overlay.replaces(self, number: PageNumber) -> Bool {
  @entry.index_of(number) is not none or @entry.was_cut_off(number)
}

// Takes some neighboring pages as they're stored, and leaves them as the journal's commit has them.
pub fn Overlay.lay_over(self, first: Int, edit stored: [u8]) {
  page_size = @journal.page_size()
  for i in 0..stored.size / page_size {
    number = u32(first + i)
    edit page = stored.chunk(i, page_size)
    if @journal.page(@entry, number) is some(bytes) {
      page.copy_from(bytes)
    } else if @entry.was_cut_off(number) {
      page.fill(0)
    } else {
      @journal.check_stored(@entry, number, page)
    }
  }
}
