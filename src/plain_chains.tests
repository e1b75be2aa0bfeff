// The plain way to find a batch's longest chain, which chains.stet is compared with.
import ./records { FileId, PageId, Record }

// A chain that ends with some record, and the index of that record.
type Tip { length: Size = 0, index: Size = 0 }

// For each record, the page that it counts against, and the chain that it extends.
type Link { page: PageId, previous: Tip }

type FileTips { longest: Tip = Tip {}, truncation: Tip = Tip {} }

type Chains {
  links: List<Link> = [],
  pages: Map<PageId, Tip> = Map(),
  files: Map<FileId, FileTips> = Map(),
}

// Returns a page for each record of the longest chain, in order. A move counts against the page
// that it had to wait for, and a truncation against the first page that it cuts off.
pub fn longest(batch: [Record]) -> List<PageId> {
  var chains = Chains {}, tip = Tip {}
  for record in batch { tip = longer(tip, chains.add(record)) }

  var pages = List<PageId>()
  while tip.length > 0 {
    link = chains.links[tip.index]
    pages.push(link.page)
    tip = link.previous
  }

  pages.reverse()
  pages
}

fn longer(first: Tip, second: Tip) -> Tip {
  if second.length > first.length { second } else { first }
}

fn Chains.add(edit self, record: Record) -> Tip {
  match record {
    :change(page, _) => {
      tip = @extend(@tip_on(page), page)
      @end_on(page, tip)
      tip
    }
    :move(move) => {
      waits_for = if @tip_on(move.to).length > @tip_on(move.from).length {
        move.to
      } else {
        move.from
      }

      tip = @extend(@tip_on(waits_for), waits_for)
      @end_on(move.from, tip)
      @end_on(move.to, tip)
      tip
    }
    :truncate(file, keep) => {
      tip = @extend(@tips_in(file).longest, PageId { file, number: keep })
      @files[file] = FileTips { longest: tip, truncation: tip }
      tip
    }
  }
}

fn Chains.extend(edit self, previous: Tip, page: PageId) -> Tip {
  @links.push(Link { page, previous })
  Tip { length: previous.length + 1, index: @links.size - 1 }
}

fn Chains.tips_in(self, file: FileId) -> FileTips { @files.get(file) else FileTips {} }

fn Chains.tip_on(self, page: PageId) -> Tip {
  longer(@pages.get(page) else Tip {}, @tips_in(page.file).truncation)
}

fn Chains.end_on(edit self, page: PageId, tip: Tip) {
  @pages[page] = tip
  edit tips = @files.get_or_insert(page.file, FileTips {})
  tips.longest = longer(tips.longest, tip)
}
