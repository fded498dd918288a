// The caller's limit on how many nodes a chain may have.

pub fn is_within(length: Int, limit: Size?) -> Bool {
  if limit is some(most) { length <= most } else { true }
}
