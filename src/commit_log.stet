// The format of a store's files. The log has a header, and then a line for each commit: a checksum,
// a space and the commit as JSON.
import crc
import json
import ./history { Commit, Version }

pub const header = "rewire commit log, format 1\n"

const checksum_digits = 8

// A line that can't be read, and that a crash doesn't explain.
pub data DamagedLine { whole_commits: Size }

// `size` is the bytes that the commits take up. Whatever follows is a torn write.
pub data Scan { commits: List<Commit> = [], size: Size = 0 }

fn checksum(text: [u8]) -> Text { crc.crc32c(0, text).hex(checksum_digits) }

fn sealed(text: Str) -> Text {
  claim unsealed(result) == text.bytes

  "{checksum(text)} {text}\n"
}

// Returns what a line holds, if it's whole.
fn unsealed(line: [u8]) -> [u8]? {
  (digits, rest) = (try line.strip_suffix("\n")).cut(' ')
  text = try rest
  if digits == checksum(text).bytes { text } else { none }
}

pub fn line_for(commit: Commit) -> Text {
  // The line passes its checksum, and what it holds reads back as this commit.
  claim unsealed(result) is some(text) and json.spells(text, commit)

  sealed(json.encode(commit))
}

// Reads the lines that follow the header. A commit is synced before the next is written, so only
// the last can be torn, and a bad line with a whole one after it is damage.
pub fn scan(bytes: [u8]) -> Scan {
  var scan = Scan {}, start = 0
  while start < bytes.size {
    end = if bytes[start..].find('\n') is some(at) { start + at + 1 } else { bytes.size }
    if unsealed(bytes[start..end]) is some(text) {
      damage = DamagedLine { whole_commits: scan.commits.size }
      if start > scan.size { fail damage }
      scan.commits.push(json.decode_saved<Commit>(text) catch _ { fail damage })
      scan.size = end
    }

    start = end
  }

  scan
}

// A mark says that the log is durable up to a version. Without it, damage to the last commit would
// pass for a torn write. Marks all have one size, so that each can be written over the last.
pub fn mark_for(version: Version) -> Text { sealed(version.zero_pad(20)) }

// Marks aren't synced, so a crash may tear one. Then it says nothing. Any bytes after it are
// ignored, since writing the next mark leaves them there.
pub fn read_mark(bytes: [u8]) -> Version? {
  digits = try unsealed(bytes.first_items(mark_for(0).size))
  Version.of(try digits.to_int())
}
