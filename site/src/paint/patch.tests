// This is negative if they overlap.
pub fn gap(a: Patch, b: Patch) -> F64 {
  max(max(a.left - b.right, b.left - a.right), max(a.top - b.bottom, b.top - a.bottom))
}
