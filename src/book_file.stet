// The bytes of a book's file: a signature, the book, and a CRC-32 of both.
import bytes
import crc
import ./book { Book, Damaged, Texts }
import ./packing

// The first byte can't start UTF-8, so a book is never taken for a recipe, or a recipe for a book.
const signature: List<u8> = [0x89, 'R', 'C', 'P']
const checksum_size = 4

pub data NotABook {}

// Whether this is a book, though it may be damaged.
pub fn begins_as_book(file: [u8]) -> Bool { file.starts_with(signature) }

pub fn decode(file: [u8]) -> Book {
  claim if succeeds {
    file.size >= checksum_size
      and file.le32(file.size - checksum_size) == crc.crc32(0, file[..file.size - checksum_size])
  }

  if not begins_as_book(file) { fail NotABook {} }
  end = file.size - checksum_size
  if end < signature.size or file.le32(end) != crc.crc32(0, file[..end]) { fail Damaged {} }
  bytes.try_decode<Book>(file[signature.size..end]) else fail Damaged {}
}

// The book may be the only copy of a recipe, so a file is read back in full before it's saved.
// So is its word list, where a mistake would hide passages from a search.
pub fn encode(texts: Texts) -> List<u8> {
  claim holds(result, texts)
  claim decode(result) returns saved and saved.texts() == texts and saved.is_indexed()

  var file = copy signature
  bytes.encode_to(packing.pack(texts), edit file)
  file.put_le32(crc.crc32(0, file))
  if not holds(file, texts) {
    panic("the packed recipes don't read back, so nothing was saved")
  }

  file
}

fn holds(file: [u8], texts: Texts) -> Bool {
  {
    saved = decode(file)
    saved.texts() == texts and saved.check_index()
  } catch _ {
    false
  }
}
