// Compares and hashes ropes by their characters, whatever their chunks are.
must only panic explicitly

import xxh
import ./reach { max_short_size }
import ./rope { Reader, Rope }
import ./span { Span, codes_in, codes_of_joined_bytes, codes_of_spans }
import ./width { Width, wider }

// Changing this changes every hash of a longer string.
const hash_block_size = 2048

// Returns how many characters the ropes have in common at their starts.
pub fn common_prefix_size(a: Rope, b: Rope) -> Size {
  claim result <= min(a.size(), b.size()) and a.codes()[..result] == b.codes()[..result]
  claim result == min(a.size(), b.size()) or a.codes()[result] != b.codes()[result]

  limit = min(a.size(), b.size())
  if a.only_span() is some(left) and b.only_span() is some(right) {
    return left.slice(0, limit).common_prefix_size(right.slice(0, limit))
  }

  var left = a.reader(), right = b.reader(), matched: Size = 0
  while matched < limit {
    invariant matched <= limit and a.codes()[..matched] == b.codes()[..matched]

    left_span = left.first_span(matched, limit)
    right_span = right.first_span(matched, matched + left_span.size())
    same = left_span.slice(0, right_span.size()).common_prefix_size(right_span)
    matched += same
    if same < right_span.size() { break }
  }

  matched
}

// Hashes a form that only depends on the characters: blocks of a fixed size, each written as a byte
// for its narrowest width and then its characters at that width. No two strings have the same form.
pub fn hash(rope: Rope, seed: u64) -> u64 {
  claim result == hash_of(rope.codes(), seed)

  if rope.only_span() is some(span) and 0 < span.size() <= max_short_size {
    var form = [u8(0); 1 + 4 * max_short_size]
    form[0] = u8(span.width.bytes())
    form[1..1 + span.bytes.size].copy_from(span.bytes)
    proof first_block(rope.codes(), span.width, form[..1 + span.bytes.size])
    return xxh.xxh64(form[..1 + span.bytes.size], seed)
  }

  hash_by_blocks(rope, seed)
}

fn hash_by_blocks(rope: Rope, seed: u64) -> u64 {
  claim result == hash_of(rope.codes(), seed)

  var hasher = xxh.Xxh64.new(seed), reader = rope.reader(), spans = List<Span>()
  var form = List.filled(1 + 4 * min(rope.size(), hash_block_size), u8(0)), start: Size = 0
  spec fresh = hasher
  spec var hashed: [u8] = []
  while start < rope.size() {
    // The hasher has been given the start of the form, and the later blocks make up the rest.
    invariant hasher.is_after_add(fresh, hashed)
      and hashed + form_of(rope.codes()[start..]) == form_of(rope.codes())

    end = min(start + hash_block_size, rope.size())
    width = read_block(edit reader, start, end, edit spans)
    used = write_block(spans, width, edit form)
    proof first_block(rope.codes()[start..], width, form[..used])
    spec before = hasher
    hasher.add(form[..used])
    proof xxh.adds_join64(fresh, before, hasher, hashed, form[..used])
    spec hashed = hashed + form[..used]
    start = end
  }

  proof {
    xxh.adds_concatenate64(fresh, hasher, hashed, [])
    xxh.new_matches_spec64(fresh, seed, hashed)
  }

  hasher.digest()
}

// Fills `spans` with a range's characters, and returns the narrowest width that holds them.
inline fn read_block(edit reader: Reader, start: Size, end: Size, edit spans: List<Span>) -> Width {
  from reader
  spec codes = (old reader).rope.codes()
  proved require start <= end <= reader.rope.size()
  claim identical(reader.rope, old reader.rope)
  claim codes_of_spans(spans) == codes[start..end] and result.is_narrowest_for(codes[start..end])

  var width = Width.one, position = start
  spans.clear()
  while position < end {
    invariant codes_of_spans(spans) == codes[start..position]
    invariant width.is_narrowest_for(codes[start..position])

    span = reader.first_span(position, end)
    prove codes[start..position + span.size()] == codes[start..position] + span.codes()
    if span.width.bytes() > width.bytes() { width = wider(width, span.narrowest()) }
    spans.push(span)
    position += span.size()
  }

  width
}

// Writes one block of the form, and returns its size.
inline fn write_block(spans: [Span], width: Width, edit form: [u8]) -> Size {
  spec codes = codes_of_spans(spans)
  proved require width.holds_all(codes), 1 + 4 * codes.size <= form.size
  claim result <= form.size and is_block(form[..result], width, codes)

  form[0] = u8(width.bytes())
  var used: Size = 1
  for _index, span in spans {
    invariant used <= form.size and is_block(form[..used], width, codes_of_spans(spans[.._index]))

    prove codes
        == codes_of_spans(spans[.._index]) + span.codes() + codes_of_spans(spans[_index + 1..]) by {
      prove identical(spans, spans[.._index] + [span] + spans[_index + 1..])
    }

    spec before = form[..used]
    end = used + span.size() * width.bytes()
    span.write(edit form[used..end], width)
    proof codes_of_joined_bytes(before[1..], form[used..end], width)
    used = end
  }

  used
}

pub spec fn hash_of(codes: [u32], seed: u64) -> u64 { xxh.xxh64_spec(form_of(codes), seed) }

spec fn form_of(codes: [u32]) -> [u8] {
  decreases codes.size

  if codes.size == 0 { return [] }
  block = codes[..min(codes.size, hash_block_size)]
  width: Width = if Width.one.holds_all(block) {
    :one
  } else if Width.two.holds_all(block) {
    :two
  } else {
    :four
  }

  [u8(width.bytes())] + bytes_of(block, width) + form_of(codes[block.size..])
}

spec fn bytes_of(codes: [u32], width: Width) -> [u8] {
  range_list(0, codes.size * width.bytes()).map(i => byte_of(codes, width.bytes(), i))
}

spec fn byte_of(codes: [u32], unit: Int, index: Int) -> u8 {
  require 0 < unit <= 4, index >= 0

  u8.wrap((codes.get(index / unit) else 0) >> (8 * (index % unit)))
}

spec fn is_block(form: [u8], width: Width, codes: [u32]) -> Bool {
  form.size == 1 + codes.size * width.bytes()
    and form[0] == width.bytes()
    and codes_in(form[1..], width) == codes
}

proof fn first_block(codes: [u32], width: Width, form: [u8]) {
  spec block = codes[..min(codes.size, hash_block_size)]

  require codes.size > 0, is_block(form, width, block), width.is_narrowest_for(block)

  claim form_of(codes) == form + form_of(codes[block.size..])

  prove every i in 0..form.size - 1 { form[1..][i] == byte_of(block, width.bytes(), i) }
}
