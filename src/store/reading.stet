// Reads stored pages.
part of store

// Reads pages that the files have, on several threads.
pub fn Store.load(self, wanted: [PageId], page_size: PageSize) -> List<(PageId, Image)> {
  // No page is left out, however many pieces they take.
  claim if succeeds { result.map(((page, _)) => page) == wanted }

  parts = pieces_of(wanted, piece_size / page_size)
  results = cores.map(parts, part => @load_piece(part, page_size))

  var loaded = List<(PageId, Image)>()
  for i, part in take results {
    // It has the pages of all the pieces so far.
    invariant loaded.map(((page, _)) => page) == parts[..i].flat_map(piece => piece)

    prove part.map(((page, _)) => page) == parts[i]
    loaded.append(part)
  }

  loaded
}

// Divides pages into pieces of one file each.
fn pieces_of(wanted: [PageId], most: Size) -> List<[PageId]> {
  claim result.flat_map(piece => piece) == wanted
  claim every piece in result { is_of_one_file(piece) }

  var pieces = List<[PageId]>()
  by_file = wanted.chunks_by(page => page.file)
  for i, of_one_file in by_file {
    invariant pieces.flat_map(piece => piece) == by_file[..i].flat_map(piece => piece)

    prove is_of_one_file(of_one_file)
    pieces.append(of_one_file.chunks(most).list())
  }

  pieces
}

spec fn is_of_one_file(piece: [PageId]) -> Bool {
  every page in piece { page.file == piece[0].file }
}

fn Store.load_piece(self, piece: [PageId], page_size: PageSize) -> List<(PageId, Image)> {
  proved require is_of_one_file(piece)
  claim if succeeds { result.map(((page, _)) => page) == piece }

  found = @read_pages(piece[0].file, piece.map(page => page.number), page_size)
  List.filled_by(piece.size, i => (piece[i], draft.pack(found.chunk(i, page_size))))
}

// Returns some pages of a file, end to end.
pub fn Store.read_pages(self, id: FileId, numbers: [PageNumber], page_size: PageSize) -> List<u8> {
  claim never uses files except [files.read]
  claim if succeeds { result.size == numbers.size * page_size }
  claim every contents: List<u8> {
    if succeeds and io.holds(@folder.name_of(file_name(id)), contents) {
      are_pages_of(contents, numbers, result, page_size)
    }
  }

  file = @folder.open(file_name(id))
  var found = List.filled(numbers.size * page_size, u8(0))
  for i, number in numbers {
    invariant every contents: List<u8> {
      if io.holds(file.name, contents) {
        are_pages_of(contents, numbers[..i], found[..i * page_size], page_size)
      }
    }

    size = file.read_at(Int(number) * page_size, edit found.chunk(i, page_size))
    if size < page_size { fail Damaged { file: file.name } }
  }

  found
}

pub fn Store.open_file(self, id: FileId) -> io.File {
  @folder.open(file_name(id)) catch io.Error { reason: :missing, .. } {
    fail Damaged { file: @folder.name_of(file_name(id)) }
  }
}

spec fn are_pages_of(
  contents: [u8],
  numbers: [PageNumber],
  found: [u8],
  page_size: PageSize,
) -> Bool {
  found == numbers.flat_map(number => page_of(contents, number, page_size))
}

spec fn page_of(contents: [u8], number: PageNumber, page_size: PageSize) -> [u8] {
  at = number * page_size
  if at + page_size <= contents.size { contents[at..at + page_size] } else { [] }
}
