// Saves a walk from listing the same makers again and again. If hundreds of jobs take one lock by
// renaming it, each of its renames leaves a version with all those makers, so listing them for
// each would multiply the work by hundreds.
import ./key_order { is_sound }
import ./renamers { Rename }
import ./replay { held_after_rename }
import ./reports { Job }
import ./state { State }
import ./versions { Version }

// The makers that a walk has been given for each purpose, such as one job's reads.
pub type MakersSeen<Purpose: Key + Copy + Owned> {
  pub readonly state: ProofOnly<State>,
  keys: Set<(Rename, Purpose)> = Set(),
}

pub fn MakersSeen.new(state: State) -> MakersSeen<Purpose> {
  MakersSeen { state: proof_only(state) }
}

pub spec fn MakersSeen.has(self, maker: Job, purpose: Purpose) -> Bool {
  any (rename, seen_for) in @keys {
    seen_for == purpose and held_after_rename(@state, rename).was_made_by(maker)
  }
}

// Returns the version's makers, or an empty list if it's known to have returned them all for this
// purpose already.
pub fn MakersSeen.new_makers(edit self, version: Version, purpose: Purpose) -> List<Job> {
  proved require if is_sound(@state) { version.fits_makers_key(@state) }
  claim identical(@state, old @state)
  claim every maker: Job {
    if is_sound(@state) and version.held().was_made_by(maker) {
      result.has(maker) or (old self).has(maker, purpose)
    }
  }

  claim every maker: Job, other: Purpose {
    if is_sound(@state) and @has(maker, other) {
      (old self).has(maker, other) or (other == purpose and result.has(maker))
    }
  }

  if version.makers_key() is some(key) and not @keys.add((key, purpose)) { return [] }
  version.makers()
}
