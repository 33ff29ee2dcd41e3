// Numbers values in the order that they first come, so that lamps can share them.

// Adds the key if it's new.
pub fn position_in<K: Key + Copy + Owned>(edit positions: Map<K, u32>, key: K) -> u32 {
  proved require is_numbered(positions)
  claim is_numbered(positions) and (old positions).keys().is_prefix_of(positions.keys())
  claim result < positions.size and positions.keys()[result] == key

  positions.get_or_insert(key, u32(positions.size))
}

// Each key's value is its own position.
pub spec fn is_numbered<K: Key>(positions: Map<K, u32>) -> Bool {
  every at, entry in positions.entry_list() { entry.value == at }
}
