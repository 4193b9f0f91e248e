// FORMAT.md's kinds of field, for the claims about reading a book. Each function is about the field
// that `bytes` start with.
import leb128

pub spec fn has_varint(bytes: [u8]) -> Bool { leb128.end(bytes, 0) > 0 }

pub spec fn after_varint(bytes: [u8]) -> [u8] { bytes[leb128.end(bytes, 0)..] }

pub spec fn has_block(bytes: [u8]) -> Bool {
  has_varint(bytes) and leb128.first(bytes) <= after_varint(bytes).size
}

pub spec fn first_block(bytes: [u8]) -> [u8] {
  if has_block(bytes) { after_varint(bytes)[..Int(leb128.first(bytes))] } else { [] }
}

pub spec fn after_block(bytes: [u8]) -> [u8] { after_varint(bytes)[first_block(bytes).size..] }
