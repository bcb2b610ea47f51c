// What the tests of several modules share.
import ./exports
import ./week { Week }

pub const sample_log: Str = embed "../sample/log.csv"
pub const sample_receipts: Str = embed "../sample/receipts.csv"

pub fn sample_week() -> Week { exports.read_week(sample_log, sample_receipts) }
