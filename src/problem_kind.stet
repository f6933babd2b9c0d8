// Says which problems are alike, so that --brief can print them as one.
import ./adm { Kind, block_id_form, has_form }
import ./problem { Problem, Severity, Source }
import ./timecode

// Two problems are alike if they're of the same kind.
pub data ProblemKind {
  source: Source,
  severity: Severity,
  wording: List<u8>,
  lone: Problem?,  // The whole problem if it stands alone, so that no other is like it.
}

// Stands for an ID or a clock time. UTF-8 never has this byte, so no message can imitate it.
const blank: u8 = 0xff

// What may stand at either end of an ID or a clock time, in the same word.
const punctuation = ascii_set("\",()")

fn is_id(word: Str) -> Bool {
  has_form(word, block_id_form) or Kind.all.any(kind => has_form(word, kind.id_form))
}

// A plain number of seconds isn't one, since that may be the size of a gap.
fn is_clock_time(word: Str) -> Bool {
  if not word.has(':') { return false }
  _ = timecode.parse(word) catch _ { return false }
  true
}

fn wording_of(message: Str) -> List<u8> {
  var wording = List<u8>()
  for word in message.split(' ') {
    bare = word.trim_chars(punctuation)
    if is_id(bare) or is_clock_time(bare) {
      wording.append(word.bytes.replace(bare, [blank]))
    } else {
      wording.extend(word)
    }

    wording.push(' ')
  }

  wording
}

pub fn ProblemKind.of(problem: Problem) -> ProblemKind {
  ProblemKind {
    source: problem.at.source,
    severity: problem.severity,
    wording: wording_of(problem.message),
    lone: if problem.stands_alone { problem } else { none },
  }
}
