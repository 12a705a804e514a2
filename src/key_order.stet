// The store says that bounding a walk by a key keeps the keys that `<` says it should. The prover
// can't see that for a key with so many parts, so it's a condition of the claims that rest on it,
// and key_order.tests tries it.
import server/store
import ./reports { File }
import ./state { FileKey, State }

spec fn bound_at(key: FileKey) -> store.Prefix<FileKey> { key }
spec fn bound_at_file(file: File) -> store.Prefix<FileKey> { file }

pub spec fn bounds_keep_order() -> Bool {
  (every bound: FileKey, key: FileKey { bound_at(bound).follows(key) == (key < bound) })
    and every file: File, key: FileKey { bound_at_file(file).follows(key) == (key.0 < file) }
}

// All that the claims about lookups take as given.
pub spec fn is_sound(state: State) -> Bool { state.is_valid() and bounds_keep_order() }
