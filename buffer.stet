// The bytes of a store, behind one door.
//
// The list is private to this module, so all code that reads or writes it has to call `touch`, even
// code that's added later. That lets a claim say that a call leaves the store out altogether.

internal type Buffer { list: List<u8> }

internal fn Buffer.new() -> Buffer { Buffer { list: [] } }

// The only way to the bytes, or to their number.
internal inline fn Buffer.bytes(self) -> edit List<u8> {
  touch()
  @list
}

// Claims name this, since they can't ask about a function that lends a place.
inline fn touch() {}

// Whether no buffer has been read or written so far.
internal spec fn is_untouched() -> Bool { touch never called }
