// Shows that bounding a walk by a file and a stamp keeps the keys that `<` says it should. The
// prover can't see that for a key with so many parts, so this goes by the bytes that the keys are
// saved as.
import key_parts
import server/store
import ./reports { File, Stamp }
import ./state { FileKey }

spec fn bound_at(key: FileKey) -> store.Prefix<FileKey> { key }

pub proof fn bounds_keep_order(bound: FileKey) {
  claim every key: FileKey {
    bound_at(bound).follows(key) == (key < bound) and bound_at(bound).covers(key) == (key == bound)
  }

  prove every key: FileKey { bound_at(bound).follows(key) == (key < bound) } by {
    bound_at(bound).bounds_closed_key(key, [])
    bound_at(bound).bounds_closed_key(bound, [])
    bound_at(bound).follows_no_covered_key(bound)
    key_parts.closed_keys_keep_order(key, bound, [], [])
    key_parts.closed_keys_keep_order(bound, key, [], [])
  }
}

spec fn bound_at_file(file: File) -> store.Prefix<FileKey> { file }

// The same for a bound that has just a file.
pub proof fn file_bounds_keep_order(file: File) {
  spec bound = bound_at_file(file)
  claim every key: FileKey { bound.follows(key) == (key.0 < file) }

  sample = (file, Stamp.just_after(Moment.epoch()))
  prove every key: FileKey { bound.follows(key) == (key.0 < file) } by {
    bound.bounds_closed_key(key, [])
    bound.bounds_closed_key(sample, [])
    bound.follows_no_covered_key(key)
    bound.follows_no_covered_key(sample)
    key_parts.closed_keys_keep_order(key, sample, [], [])
    key_parts.closed_keys_keep_order(sample, key, [], [])
  }
}
