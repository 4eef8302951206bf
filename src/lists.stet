// Finds a rank's entry in a list that has one for each rank, or a position's seat in a line. These
// indexes have been through the search and its closures, so they're checked and not proved.
pub fn lookup<T>(entries: [T], at: Int) -> edit T {
  entries.get(at) else panic("the search only names what it was given")
}
