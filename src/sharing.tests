import ./fixtures { define, file_of, timed, timed_channel }
import ./report { Report, validate }

// Each row is a number and a UID's last digit, as in "3:1".
fn check(mix: List<Text>, rows: Str) -> Report {
  formats: List<Text> = [define("AP_00031001 AC_00031001"), timed_channel("AC_00031001", "+")]
  lines = rows.words().map(row => "{row.replace(":", " ATU_0000000")} AC_00031001 AP_00031001")
  validate(file_of(mix + formats), none, lines.join("\n").bytes)
}

fn object(number: Int, uid: Int, time: Str) -> Text {
  define("AO_100{number} AP_00031001 ATU_0000000{uid}", timed("start", time))
}

// The `in use` rows of a UID that has an object for each word of `times`.
fn in_use(times: Str, rows: Str) -> Text {
  words = times.words().list()
  found = check(List.filled_by(words.size, n => object(n, 1, words[n])), rows)
  uid = found.tracks.first_where(track => track.track == "ATU_00000001") else panic("it has a row")
  uid.in_use.join(", ").replace("00:00:0", "").replace(".00000", "")
}

test in_use {
  "8.0+ 1.0+1.0 0.0+48000S48000", "3:1 3:2" => "0 to 2, 8 onward"
  "0.0+5.0 1.0+1.0 4.0+2.0", "3:1 3:2"      => "0 to 6"
  "0.0+1.0 48001S48000+", "3:1 3:2"         => "0 to 1, 1.00001S48000 onward"
  "1.0+ 2.0+1.0", "3:1 3:2"                 => "1 onward"
  "1.0+0.0 x+1.0 2.0+x", "3:1 3:2"          => ""
  "", "3:1 3:2"                             => "0 onward"
  "1.0+1.0", "3:1 4:2"                      => ""
  "1.0+1.0", "3:1 3:1 3:2"                  => ""
  "1.0+1.0", "3:1 3:2 3:2"                  => ""
}
