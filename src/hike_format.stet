// The bytes of a hike's file: a header, and then the hike. The header has the size and the checksum
// of the rest, so that no damaged byte is taken for a height.
import bytes
import crc
import ./hike { Hike }

const signature = "pi-hike\n"
pub const header_size = 24

pub fn encode(hike: Hike) -> List<u8> {
  claim is_intact(result) and bytes.spells(result[header_size..], hike)
  claim suits_size(result[..header_size], result.size)

  // The header is filled in afterward, so that a long hike's bytes aren't copied.
  var contents = List.filled(header_size, u8(0))
  bytes.encode_to(hike, edit contents)
  header = header_for(contents[header_size..])
  contents[..header_size].copy_from(header)
  contents
}

// Returns none if the contents are damaged, or were never a hike.
pub fn decode(contents: [u8]) -> Hike? {
  claim if result is not none { is_intact(contents) }

  if not is_intact(contents) { return none }
  bytes.try_decode<Hike>(contents[header_size..])
}

// Whether a file of this size could be a hike, so that a huge one that isn't needn't be read.
pub fn suits_size(header: [u8], file_size: Size) -> Bool {
  header.le64(signature.size) is some(body_size) and u64.of(file_size - header_size) == body_size
}

fn is_intact(contents: [u8]) -> Bool {
  contents.size >= header_size and contents[..header_size] == header_for(contents[header_size..])
}

fn header_for(body: [u8]) -> List<u8> {
  var header = copy signature.bytes
  header.put_le64(u64(body.size))
  header.put_le64(crc.crc64(0, body))
  header
}

pub proof fn a_hike_reads_back(hike: Hike) { claim decode(encode(hike)) == hike }

pub proof fn an_altered_byte_is_caught(saved: [u8], at: Size, byte: u8) {
  require decode(saved) is not none and at < saved.size and byte != saved[at]
  claim decode(saved.with_item_at(at, byte)) is none

  if at >= header_size {
    crc.crc64_shows_change(0, saved[header_size..], at - header_size, byte)
  }
}

// So a file that's been cut short is caught, and so is one that's been added to.
pub proof fn no_hike_begins_another(saved: [u8], size: Size) {
  require size < saved.size
  claim decode(saved) is none or decode(saved[..size]) is none
}
