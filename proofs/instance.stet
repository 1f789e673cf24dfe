// The claims are also checked for a History of Ints in each program of this project, such as the
// demo. That needs the program to store some function of each type that such a History calls, so
// these are here for that alone. The package's own proof is for any functions that a user stores.
part of histories

fn int_key(item: Int) -> Int { item }
fn is_same_int(kept: Int, new: Int) -> Bool { kept == new }
fn is_positive(key: Int) -> Bool { key > 0 }

fn int_instance() -> (History<Int, Int, Int>, Scope<Int>) {
  claim result.0.latest is none

  (History.new(int_key, is_same_int), :matching(is_positive))
}
