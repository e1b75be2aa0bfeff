// A shard's side of a meeting. Nothing here changes what a page stands for. It only fills in what
// was unknown.
part of shard

pub spec fn Shard.is_right(self, unknowns: Unknowns) -> Bool {
  opaque
  every page: PageId { @page(page, unknowns) is not none }
}

pub spec fn Shard.is_like(self, before: Shard, unknowns: Unknowns) -> Bool {
  opaque
  every page: PageId { @page(page, unknowns) == before.page(page, unknowns) }
}

// Once it has taken all its records, works out what its pages are still waiting for.
pub fn Shard.prepare_to_meet(edit self) {
  claim every unknowns: Unknowns { @is_like(old self, unknowns) }

  for index in 0..@parcels.size {
    spec before = self
    @parcels[index].is_awaited = @awaits(@parcels[index])
    proof one_parcel_changed(before, self, index)
  }
}

fn Shard.awaits(self, parcel: Parcel) -> Bool {
  claim result == @is_waiting_for(parcel)

  @drafts.get(parcel.page) is some(held) and held.base is :moved(end) and end == parcel.end
}

// Takes a page that it wanted.
pub fn Shard.supply(edit self, page: PageId, take image: Image) {
  claim every unknowns: Unknowns {
    if unknowns.unpacked(image) == unknowns.stored.page(page) { @is_like(old self, unknowns) }
  }

  if @wanted[page] is some(index) {
    @parcels[index].supply(page, image)
    proof one_parcel_changed(old self, self, index)
  } else if @drafts.get(page) is some(held) and held.base is :stored {  // It may be gone since.
    @rebase(page, image)
  }
}

fn Parcel.supply(edit self, page: PageId, take image: Image) {
  require @page == page
  claim every unknowns: Unknowns {
    if unknowns.unpacked(image) == unknowns.stored.page(page) {
      @is_right(unknowns) == (old self).is_right(unknowns)
    }
  }

  if edit @contents is :given(had) and had.base is :stored {
    had.base = :image(image)
  } else {
    panic("the parcel is waiting for a stored page")
  }
}

// Gives up the draft at an end of a move, so that the move can be made.
pub fn Shard.take_given(edit self, index: Size, end: Size) -> Draft {
  claim every unknowns: Unknowns {
    if (old self).is_right(unknowns) {
      @is_like(old self, unknowns) and unknowns.is_given(result, end)
    }
  }

  :given(had) = @exchange(index, end, :taken) else panic("a move is made just once")
  had
}

pub fn Shard.put_left(edit self, index: Size, end: Size, take image: Image) {
  claim every unknowns: Unknowns {
    if (old self).is_right(unknowns) and unknowns.unpacked(image) == unknowns.left(end) {
      @is_like(old self, unknowns)
    }
  }

  _ = @exchange(index, end, :left(image))
}

pub fn Shard.take_left(edit self, index: Size, end: Size) -> Image {
  claim every unknowns: Unknowns {
    if (old self).is_right(unknowns) {
      @is_like(old self, unknowns) and unknowns.unpacked(result) == unknowns.left(end)
    }
  }

  :left(image) =
    @exchange(index, end, :taken) else panic("a move is made before its bytes are used")
  image
}

fn Shard.exchange(edit self, index: Size, end: Size, take contents: Contents) -> Contents {
  require @parcels[index].end == end
  spec parcel = (old @parcels)[index]
  claim result == parcel.contents
    and @parcels == (old @parcels).with_item_at(index, Parcel { ..parcel, contents })
  claim every unknowns: Unknowns {
    if (old self).is_right(unknowns) {
      parcel.is_right(unknowns)
        and (@is_like(old self, unknowns) or not @parcels[index].is_right(unknowns))
    }
  }

  had = replace(edit @parcels[index].contents, contents)
  proof one_parcel_changed(old self, self, index)
  had
}

// Takes back the parcels that its pages were waiting for.
pub fn Shard.leave_meeting(edit self) {
  claim @parcels.is_empty()
  claim every unknowns: Unknowns {
    if (old self).is_right(unknowns) { @is_like(old self, unknowns) }
  }

  while @parcels.last() is some(parcel) {
    invariant every unknowns: Unknowns {
      if (old self).is_right(unknowns) { @is_like(old self, unknowns) }
    }

    if @awaits(parcel) { @unpack_last() }
    @drop_last()
  }

  for page in @wanted.keys() { @settle_if_overgrown(page) }

  @wanted.clear()
}

fn Shard.unpack_last(edit self) {
  proved require @parcels.last() is some(parcel) and @is_waiting_for(parcel)
  claim @parcels.last() is some(parcel) and not @is_waiting_for(parcel)
  claim every unknowns: Unknowns {
    if (old self).is_right(unknowns) { @is_like(old self, unknowns) }
  }

  index = @parcels.size - 1
  Parcel { page, end, .. } = @parcels[index]
  image = @take_left(index, end)
  @rebase(page, image)
  @settle_if_overgrown(page)
}

fn Shard.drop_last(edit self) {
  proved require @parcels.last() is some(parcel) and not @is_waiting_for(parcel)
  claim every unknowns: Unknowns {
    if (old self).is_right(unknowns) { @is_like(old self, unknowns) }
  }

  _ = @parcels.pop()
}

// Supplies the bytes that a page's draft starts from.
fn Shard.rebase(edit self, page: PageId, take image: Image) {
  claim @drafts.value_of(page)?.base is some(:image(_))
  claim every unknowns: Unknowns {
    if (old @drafts).value_of(page) is some(had)
        and had.base is not :image(_)
        and unknowns.unpacked(image) == unknowns.start(had, page) {
      @is_like(old self, unknowns)
    }
  }

  edit held = @drafts.get(page) else panic("the page has a draft")
  @footprint -= held.footprint()
  held.base = :image(image)
  @footprint += held.footprint()
  proof one_draft_replaced(old self, self, page)
}

fn Shard.settle_if_overgrown(edit self, page: PageId) {
  claim every unknowns: Unknowns { @is_like(old self, unknowns) }
  claim if (old @drafts).value_of(page)?.base is some(:image(_)) {
    @drafts.value_of(page)?.base is some(:image(_))
  }

  if edit @drafts.get(page) is some(held) and held.is_overgrown(@page_size) {
    @footprint -= held.footprint()
    held.settle(@page_size)
    @footprint += held.footprint()
  }
}
