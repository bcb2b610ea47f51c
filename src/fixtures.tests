// What the tests of several modules share.
import ./exports
import ./week { Week }

pub const sample_log: Str = embed "../sample/log.csv"
pub const sample_receipts: Str = embed "../sample/receipts.csv"

pub fn sample_week() -> Week { exports.read_week(sample_log, sample_receipts) }

// Chooses each way of writing "Ré 1" that looks just like it.
pub fn look_alike() -> Text {
  unseen = each("", "\u{a0}", "\u{ad}", "\u{200b}", "\u{2060}", "\u{fe0f}", "\u{feff}")
  name = "R{each("é", "e\u{301}")}{each(" ", "\u{a0}", "\u{202f}")}1"
  if each(true, false) { "{unseen}{name}" } else { "{name}{unseen}" }
}

pub const direction_marks =
  "\u{61c}\u{200e}\u{200f}\u{202a}\u{202b}\u{202c}\u{202d}\u{202e}\u{2066}\u{2067}\u{2068}\u{2069}"

pub const night_in_omaha = """
  Dana Ruiz,E1,driving,2027-01-04T15:00:00-06:00,2027-01-04T21:00:00-06:00,Walcott IA,41.618,-90.781
  Dana Ruiz,E2,sleeper,2027-01-04T21:00:00-06:00,2027-01-05T05:00:00-06:00,Omaha NE,41.257,-95.935
  Dana Ruiz,E3,driving,2027-01-05T05:00:00-06:00,2027-01-05T10:00:00-06:00,Omaha NE,41.257,-95.935
  Dana Ruiz,E4,on_duty,2027-01-05T10:00:00-06:00,2027-01-05T10:30:00-06:00,North Platte NE,41.124,-100.765
  """

pub const corrected_log = """
  driver,entry,status,start,end,place,latitude,longitude
  Dana Ruiz,E1,on_duty,2027-01-04T06:00:00-06:00,2027-01-04T06:30:00-06:00,Joliet IL,41.525,-88.082
  Dana Ruiz,E3,on_duty,2027-01-04T15:15:00+00:00,2027-01-04T15:45:00+00:00,Walcott IA,41.6180,-90.7810
  Dana Ruiz,E2,driving,2027-01-04T06:30:00-06:00,2027-01-04T09:15:00-06:00,Joliet IL,41.525,-88.082
  Dana Ruiz,E4,driving,2027-01-04T09:45:00-06:00,2027-01-04T15:00:00-06:00,Walcott IA,41.618,-90.781
  Dana Ruiz,E5,off_duty,2027-01-04T15:00:00-06:00,2027-01-04T21:00:00-06:00,Omaha NE,41.257,-95.935
  Dana Ruiz,E6,driving,2027-01-04T21:00:00-06:00,2027-01-05T05:00:00-06:00,Omaha NE,41.257,-95.935
  Dana Ruiz,E7,sleeper,2027-01-05T05:00:00-06:00,2027-01-05T10:00:00-06:00,North Platte NE,41.124,-100.765
  Dana Ruiz,E8,off_duty,2027-01-05T10:00:00-06:00,2027-01-10T23:00:00-06:00,North Platte NE,41.124,-100.765
  Dana Ruiz,E9,driving,2027-01-10T23:00:00-06:00,2027-01-11T05:00:00-06:00,North Platte NE,41.124,-100.765

  """

pub const corrected_receipts = """
  driver,receipt,kind,time,place,latitude,longitude
  Dana Ruiz,R7,toll,2027-01-04T07:05:00-06:00,Aurora IL,41.800,-88.330
  Dana Ruiz,R2,fuel,2027-01-04T15:25:00+00:00,Walcott IA,41.6210,-90.7760
  Dana Ruiz,R3,weigh,2027-01-04T14:20:00-06:00,Avoca IA,41.497,-95.340
  Dana Ruiz,R4,fuel,2027-01-04T16:30:00-06:00,Gretna NE,41.090,-96.250
  Dana Ruiz,R5,fuel,2027-01-04T22:15:00-06:00,Kearney NE,40.670,-99.084
  Dana Ruiz,R6,toll,2027-01-11T03:00:00-06:00,Topeka KS,39.030,-95.620

  """

pub fn in_february(export: Str) -> Text {
  export
    .replace("2027-01-04", "2027-02-01")
    .replace("2027-01-05", "2027-02-02")
    .replace("2027-01-10", "2027-02-07")
}
