// The header and the checksum around an archive's body. A file has:
//
//   3 bytes   "PGP"
//   1 byte    the number of the format's version
//   2 bytes   only in the version with zeros: how many there are, and the body's own version
//   the body
//   4 bytes   the CRC-32 of all that's before it, lowest byte first
import crc
import ./versions { Version }
import ./zeros { Zeros }

pub const magic = "PGP"
const header_size = 4
const checksum_size = 4

pub table Refusal | message: Str {
  not_an_archive  | "this isn't a compressed book"
  unknown_version | "this book was compressed in a format that this version can't read"
  damaged         | "the compressed book is damaged or incomplete"
}

pub fn write(version: Version, zero_count: Zeros, body: [u8]) -> List<u8> {
  if zero_count == 0 { return seal(version.number, body) }
  seal(versions.with_zeros, concat([[u8(zero_count), version.number], body]))
}

// A body, and what the header says of it.
pub data Frame { version: Version, zero_count: Zeros, body: [u8] }

pub fn read(bytes: [u8]) -> Frame fails Refusal {
  claim if succeeds { is_sealed(bytes) }

  (number, rest) = unseal(bytes)
  if number == versions.with_zeros { return read_with_zeros(rest) else fail :damaged }
  version = Version.numbered(number) else fail :unknown_version
  Frame { version, zero_count: 0, body: rest }
}

fn read_with_zeros(bytes: [u8]) -> Frame? {
  [count, number, ..] = bytes else return none
  Frame { version: try Version.numbered(number), zero_count: try Zeros.of(count), body: bytes[2..] }
}

fn seal(number: versions.Number, body: [u8]) -> List<u8> {
  claim is_sealed(result) and result[header_size..result.size - checksum_size] == body

  var bytes = concat([magic, [number], body])
  bytes.put_le32(crc.crc32(0, bytes))
  bytes
}

// Whether a file has a known version's header, and ends with the CRC-32 of all the rest.
pub spec fn is_sealed(bytes: [u8]) -> Bool {
  bytes.size >= 8
    and bytes[..3] == [0x50, 0x47, 0x50]
    and bytes[3] is 1 | 2 | 3 | 4
    and little_endian(bytes[bytes.size - 4..]) == crc.crc32(0, bytes[..bytes.size - 4])
}

fn unseal(bytes: [u8]) -> (versions.Number, [u8]) fails Refusal {
  claim succeeds == is_sealed(bytes)

  if not bytes.starts_with(magic) { fail :not_an_archive }
  end = bytes.size - checksum_size
  if end < header_size or bytes.le32(end) != crc.crc32(0, bytes[..end]) { fail :damaged }
  number = versions.Number.of(bytes[magic.size]) else fail :unknown_version
  (number, bytes[header_size..end])
}
