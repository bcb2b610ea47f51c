// What the auditor has written about a receipt.
import ./week { Receipt, is_same_receipt }

// `written_on` is the receipt as it was when the remark was written. It's only none for a remark
// from an older work file, which is never outdated.
pub data Remark { text: Text, written_on: Receipt? }

pub fn Remark.is_outdated(self, now: Receipt) -> Bool {
  @written_on is some(was) and not is_same_receipt(was, now)
}
