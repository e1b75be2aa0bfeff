// One file of a log that's a folder. It's a header and then some commits' frames, which are the
// same bytes as in a log of one file. The header says where in that log they would begin, so a
// segment can be read without those before it.
import sha256
import ./log_format { Position, digest_size }
import ./records { PageSize }

const magic = "STANDSEG"
const name_digits = 16
const name_suffix = ".seg"

pub data Header { page_size: PageSize, start: Position }

pub fn name_of(first_commit: Int) -> Text { first_commit.zero_pad(name_digits) + name_suffix }

pub fn Header.bytes(self) -> List<u8> {
  var bytes = copy magic.bytes
  bytes.put_le32(u32(@page_size))
  bytes.put_le64(u64(@start.commit + 1))
  bytes.put_le64(u64(@start.offset))
  bytes.extend(@start.digest)
  concat([bytes, sha256.sha256(bytes)])
}
