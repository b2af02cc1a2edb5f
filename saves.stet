// The bytes of a save: a checksum, a `Save`, and then any `Detour`. Later versions have to read
// them, so the checksum and the fingerprint can't change, and saved/ records the two types' fields.

import bytes { Bytes }
import crc
import sha256
import ./counts { Count }
import ./walker { SavedWalker }
import ./wiring { Edge, Rule }

// All that a save holds. The rest of the package knows nothing of how the bytes divide it.
internal data Snapshot {
  fingerprint: [u8; 32],
  steps: Count,
  numbers_used: Count,
  walker: SavedWalker,
}

// The first version's fields. The edges are packed in at most 4 bytes each, and there are fewer of
// them than nodes.
internal data Save {
  fingerprint: [u8; 32],
  steps: Count,
  numbers_used: Count,
  start: Size,
  walk: List<u32>,
  chosen: List<u32>,
}

Save is Bytes

// How requests have put the walker out of its usual order. This isn't a field of `Save`, so that a
// sampler that's in the usual order has the same bytes as in the first version.
internal data Detour { turn: Size, requested: Size? }

Detour is Bytes

const checksum_size = 8

// The turn and the request are only written if they aren't the usual ones.
internal fn Snapshot.encode(take self) -> List<u8> {
  Snapshot { fingerprint, steps, numbers_used, walker } = take self
  SavedWalker { chosen, turn, requested, start, walk } = take walker
  order = Detour { turn, requested }
  save = Save { fingerprint, steps, numbers_used, start, walk, chosen }
  save.encode(if order == usual_order(start) { none } else { order })
}

internal fn Snapshot.decode(encoded: [u8]) -> Snapshot? {
  (save, detour) = try Save.decode(encoded)
  Save { fingerprint, steps, numbers_used, start, walk, chosen } = take save
  order = detour else usual_order(start)
  walker = SavedWalker { chosen, turn: order.turn, requested: order.requested, start, walk }
  Snapshot { fingerprint, steps, numbers_used, walker }
}

// What a save with no Detour means: nothing is requested, and the walk began in its turn.
fn usual_order(start: Size) -> Detour { Detour { turn: start, requested: none } }

internal fn Save.encode(self, detour: Detour? = none) -> List<u8> {
  claim @is_encoded_as(detour, result)

  var body = bytes.encode(self)
  if detour is some(taken) { body.extend(bytes.encode(taken)) }

  var encoded = List<u8>()
  encoded.put_le64(crc.crc64(0, body))
  encoded.extend(body)
  encoded
}

// The checksum always shows a changed byte. The body says where it ends, which shows bytes that are
// missing or extra.
internal fn Save.decode(encoded: [u8]) -> (Save, Detour?)? {
  claim every save: Save {
    every detour: Detour? {
      if save.is_encoded_as(detour, encoded) { result == (save, detour) }
    }
  }

  claim if result is not none { has_right_checksum(encoded) }

  checksum = try encoded.le64(0)
  body = encoded[checksum_size..]
  if crc.crc64(0, body) != checksum { return none }
  var end = 0
  save = try bytes.try_decode_at<Save>(body, edit end)
  if end == body.size { return (save, none) }
  (save, try bytes.try_decode<Detour>(body[end..]))
}

// Stands for a graph, apart from its roots. A checksum wouldn't do, since it's easy to find two
// lists of weights that have the same one.
internal fn fingerprint(node_count: Size, edges: [Edge]) -> [u8; 32] {
  var hash = sha256.Sha256.new(), fields = [u8(0); 25]
  hash.add(u64(node_count).le_bytes())
  for edge in edges {
    fields.store_le64(0, u64(edge.a))
    fields.store_le64(8, u64(edge.b))
    fields.store_le64(16, u64(edge.weight))
    fields[24] = code_of(edge.rule)
    hash.add(fields)
  }

  hash.digest()
}

table code_of(rule: Rule) -> u8 {
  :optional => 0
  :required => 1
  :banned   => 2
}

internal proof fn checksum_shows_change(encoded: [u8], at: Size, byte: u8) {
  require has_right_checksum(encoded), at < encoded.size, encoded[at] != byte

  claim not has_right_checksum(encoded.with_item_at(at, byte))

  if at >= checksum_size {
    crc.crc64_shows_change(0, encoded[checksum_size..], at - checksum_size, byte)
  }
}

// The claims are written in terms of these definitions, which are never compiled.

internal spec fn has_right_checksum(encoded: [u8]) -> Bool {
  encoded.size >= checksum_size
    and encoded.load_le64(0) == crc.crc64_of(0, encoded[checksum_size..])
}

internal spec fn Save.is_encoded_as(self, detour: Detour?, encoded: [u8]) -> Bool {
  if not has_right_checksum(encoded) { return false }
  body = encoded[checksum_size..]
  taken = detour else return bytes.spells(body, self)
  any end in 0..body.size {
    bytes.spells(body[..end], self) and bytes.spells(body[end..], taken)
  }
}
