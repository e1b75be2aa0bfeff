// Serial replay, as README.md describes it. The claims are about this, and none of it is compiled.
import ./pages
import ./records { FileId, PageCount, PageId, PageSize, Record }

pub spec data Database {
  page_size: PageSize,
  sizes: SpecMap<FileId, PageCount>,
  contents: SpecMap<PageId, List<u8>>,
}

pub spec fn Database.size(self, file: FileId) -> PageCount { @sizes.get(file) else 0 }

pub spec fn Database.page(self, page: PageId) -> [u8] {
  claim result.size == @page_size

  @page_or_blank(@contents.get(page))
}

pub spec fn Database.page_or_blank(self, bytes: List<u8>?) -> [u8] {
  if bytes is some(page) and page.size == @page_size { page } else { @blank() }
}

pub spec fn Database.blank(self) -> [u8] { repeated_byte(0, @page_size) }

// Whether its files have these lengths, and nothing past them.
pub spec fn Database.has_sizes(self, sizes: Map<FileId, PageCount>) -> Bool {
  opaque
  (every file: FileId { @size(file) == (sizes.get(file) else 0) })
    and every page: PageId { page.number < @size(page.file) or @page(page) == @blank() }
}

pub spec fn Database.after_all(self, records: [Record]) -> Database {
  claim result.page_size == @page_size

  last = records.last() else return self
  @after_all(records[..records.size - 1]).after(last)
}

pub spec fn Database.after(self, record: Record) -> Database {
  opaque

  claim result.page_size == @page_size
  claim every page: PageId { result.page(page) == @page_after(record, page) }
  claim every file: FileId { result.size(file) == @size_after(record, file) }

  match record {
    :change(page, _) => @with_page(page, @page_after(record, page))
    :move(move) => {
      @with_page(move.from, @page_after(record, move.from))
        .with_page(move.to, @page_after(record, move.to))
    }
    :truncate(file, keep) => Database {
      ..self,
      sizes: @sizes.with_entry(file, min(@size(file), keep)),
      contents: @contents.filter((page, _) => page.file != file or page.number < keep),
    }
  }
}

pub spec fn Database.page_after(self, record: Record, page: PageId) -> [u8] {
  had = @page(page)
  match record {
    :change(changed, change) if page == changed => pages.after_change(had, change)
    :move(move) if page == move.from => pages.after_giving(had, move)
    :move(move) if page == move.to => pages.after_receiving(had, @page(move.from), move)
    :truncate(file, keep) if page.file == file and page.number >= keep => @blank()
    else => had
  }
}

pub spec fn Database.size_after(self, record: Record, file: FileId) -> PageCount {
  had = @size(file)
  match record {
    :change(page, _) => extended(had, file, page)
    :move(move) => extended(extended(had, file, move.from), file, move.to)
    :truncate(cut, keep) => if cut == file { min(had, keep) } else { had }
  }
}

// Whether a record makes no file more than `limit` pages longer than it is.
pub spec fn Database.allows(self, record: Record, limit: Int) -> Bool {
  every file: FileId { @size_after(record, file) - @size(file) <= limit }
}

// Whether that's so of each record, just after those before it.
pub spec fn Database.allows_all(self, records: [Record], limit: Int) -> Bool {
  last = records.last() else return true
  earlier = records[..records.size - 1]
  @allows_all(earlier, limit) and @after_all(earlier).allows(last, limit)
}

// A file's length after a record has changed a page, which may be another file's.
pub spec fn extended(size: PageCount, file: FileId, page: PageId) -> PageCount {
  if page.file == file { max(size, Int(page.number) + 1) } else { size }
}

spec fn Database.with_page(self, page: PageId, bytes: [u8]) -> Database {
  require bytes.size == @page_size

  sizes = @sizes.with_entry(page.file, extended(@size(page.file), page.file, page))
  Database { ..self, sizes, contents: @contents.with_entry(page, bytes) }
}
