// The rule on how far a wide character reaches. After every call, each character of a chunk is
// within `max_reach_bytes` of one that needs the chunk's width.
//
// Cutting text afresh, as `Plan.add_afresh` does, keeps the rule. But it reads every character and
// may change the memory report, so an edit leaves a chunk uncut where it can. It asks here first:
// - To make one chunk of any text at all, it keeps to `max_short_size`.
// - After editing a chunk in place, it asks `should_cut`, unless all that it did was to add
//   characters that need the chunk's width.
// - After overwriting characters one for one, it asks `keeps_layout`, which also rules out a merge.
// - To pack a chunk beside text that's cut afresh, it asks `has_narrow_end`. The Packer does.
// - To merge chunks of two widths, it asks `cut_for_long_end`. merging.stet does.
//
// So a new edit only has to use the first three, and none if it's made of the rope's other edits.
// No claim states the rule, so have its tests call `expect_good_layout`.
must only panic explicitly

import ./layout { max_merge_waste }
import ./span { Span }

// How far a wide character may widen the text on each side: 128 characters at four bytes, or 256 at
// two. One merge can widen this much, so with any less, a chunk that was cut would be merged again.
const max_reach_bytes = 2 * max_merge_waste

// So few characters are all in reach of each other, even at four bytes. A new string of this size
// is one chunk, since keeping its wide ones apart would take a page and a tree, which cost about as
// much as they'd save.
pub const max_short_size = max_reach_bytes / 4

// Whether a chunk has text that's too far from its wide characters, and so has to be cut afresh.
// A chunk has at least one of those, so a short one needn't be read.
pub inline fn should_cut(chunk: Span) -> Bool {
  chunk.bytes.size > max_reach_bytes and not chunk.is_all_near_wide(max_reach_bytes)
}

// Whether a chunk can stay as it's laid out, now that its characters are overwritten one for one.
pub fn keeps_layout(before: Span, after: Span) -> Bool {
  after.width == before.width and not should_cut(after)
}

// Whether a chunk starts or ends with a character that doesn't need its width. Unless it's cut
// afresh, such a chunk could take in a short neighbor at every edit, and never give any back.
pub inline fn has_narrow_end(chunk: Span) -> Bool {
  proved require chunk.size() > 0

  chunk.width != :one and min(chunk.at(0), chunk.at(chunk.size() - 1)) < chunk.width.min_code()
}

// Returns where to cut off an end of a chunk that reaches too far from its wide characters, or none
// if neither does.
pub fn cut_for_long_end(chunk: Span) -> Size? {
  claim if result is some(cut) { 0 < cut < chunk.size() }

  if not should_cut(chunk) { return none }
  reach = chunk.width.characters_in(max_reach_bytes)
  var first: Size = 0, last: Size = chunk.size() - 1
  while first < last and chunk.at(first) < chunk.width.min_code() { first += 1 }
  if first > reach { return first }
  while last > first and chunk.at(last) < chunk.width.min_code() { last -= 1 }
  if chunk.size() - 1 - last > reach { last + 1 } else { none }
}
