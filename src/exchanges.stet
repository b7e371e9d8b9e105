// Tells an exchange of two names from a rename that's undone. The kernel reports either as a rename
// from A to B, and then one from B to A.
import ./names { Step }

// The rename back, by its position among the round's steps.
pub data Return { at: Int, sequel: Sequel }

// What follows a rename, in the same round.
pub type Sequel =
  | nothing  // At either name.
  | removal  // Of the renamed file, before anything else happens to it.
  | more_edits

// The renames that are undone by the next step at either name, by their positions.
pub fn find_returns(steps: [Step]) -> Map<Int, Return> {
  var returns = Map<Int, Return>(), next_at = Map<Str, Int>(), sequels = Map<Int, Sequel>()
  for at, step in reverse steps {
    if step.action is :renamed(source) {
      if next_at.get(step.stop.address) is some(later) {
        sequels[at] = if steps[later].action is :removed { :removal } else { :more_edits }
        if next_at.get(source) == later and steps[later].stop.address == source {
          returns[at] = Return { at: later, sequel: sequels.get(later) else :nothing }
        }
      } else if next_at.has(source) {
        sequels[at] = :more_edits
      }

      next_at[source] = at
    }

    next_at[step.stop.address] = at
  }

  returns
}

// Whether this is the second half of an exchange, given that B had a file before the first. If A's
// file was newly written, it may instead have saved the page at B, which then went on by way of A.
// `is_left_occupied` says whether B has a page at the end of the round.
pub fn Return.is_exchange(self, may_be_temporary: Bool, is_left_occupied: Bool) -> Bool {
  if not may_be_temporary { return true }
  match @sequel {
    :removal => true      // `write work; exchange work a; rm work`
    :more_edits => false  // `write work; mv work a; mv a work; mv work b`
    :nothing => is_left_occupied
  }
}
