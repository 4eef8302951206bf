// Finds the entry for a rank, a seat's position or a node. Most of these indexes have been through
// the search and its closures, so they're checked and not proved.
pub fn lookup<T>(entries: [T], at: Int) -> edit T {
  entries.get(at) else panic("the search only names what it was given")
}
