// Lays a journal over one file's stored pages. That gives the pages of the journal's commit,
// however little of it has been installed.
import ./checkpoint { FileEntry, Journal }
import ./pages
import ./records { FileId, PageNumber }

pub type Overlay { journal: read Journal, pub readonly entry: read FileEntry }

// Returns none if the journal leaves that file as it is.
pub fn Overlay.of(journal: Journal, file: FileId) -> Overlay? {
  Overlay { journal, entry: try journal.entry_for(file) }
}

// Returns a page's new bytes, or none if the file has it right already.
pub fn Overlay.replacement(self, number: PageNumber) -> List<u8>? {
  if @journal.page(@entry, number) is some(bytes) { return bytes }
  if @entry.was_cut_off(number) { pages.blank(@journal.page_size()) } else { none }
}

// Takes some neighboring pages as they're stored, and leaves them as the journal's commit has them.
pub fn Overlay.lay_over(self, first: Int, edit stored: [u8]) {
  page_size = @journal.page_size()
  for i in 0..stored.size / page_size {
    number = u32(first + i)
    edit page = stored.chunk(i, page_size)
    match @replacement(number) {
      some(bytes) => page.copy_from(bytes)
      none => @journal.check_stored(@entry, number, page)
    }
  }
}
