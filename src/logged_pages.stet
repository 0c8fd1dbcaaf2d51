// What a log of either kind says about one page, and how that finishes the page.
import ./headers { Damage }
import ./pages
import ./patches
import ./steps { Step }

// A short log has steps, and a long one has patches.
pub type Edits = steps([Step]) | patches(patches.PagePatches)

// The checksum is the one that the page has once the commit is done.
pub data LoggedPage { number: Size, commit: u64, checksum: u32, edits: Edits }

// Returns false if that doesn't give the page that was logged.
pub fn LoggedPage.finish(self, edit page: [u8]) -> Bool {
  match @edits {
    :steps(all) => steps.replay(all, edit page)
    :patches(all) => if not all.replay(edit page) { fail Damage.log }
  }

  // Sealing would hide damage to the bytes that no edit covers, but the logged sum shows it.
  pages.seal(edit page, @number, @commit)
  pages.stored_checksum(page) == @checksum
}
