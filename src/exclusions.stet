// The names that the user wants left out, in both trees.
import system
import unix { Entry }

// In a pattern, `*` stands for any bytes or none, and each other byte for itself.
pub data Exclusions { patterns: List<List<u8>> }

// Takes the patterns as arguments have them, with escapes for the bytes that aren't UTF-8.
pub fn Exclusions.of(patterns: [Text]) -> Exclusions {
  Exclusions { patterns: patterns.map(pattern => system.raw_name_bytes(pattern)) }
}

// Returns the patterns as `of` takes them, to pass on to a worker.
pub fn Exclusions.arguments(self) -> List<Text> {
  @patterns.map(pattern => system.decode_file_name(pattern))
}

pub fn Exclusions.has(self, name: [u8]) -> Bool {
  claim result == @covers(name)

  @patterns.any(pattern => matches(pattern, name))
}

// Returns the entries of a listing that aren't excluded.
pub fn Exclusions.filter(self, take entries: List<Entry>) -> List<Entry> {
  claim result == (old entries).filter(entry => not @covers(entry.name))

  if not @patterns.is_empty() { entries.retain(entry => not @has(entry.name)) }
  entries
}

pub spec fn Exclusions.covers(self, name: [u8]) -> Bool {
  any pattern in @patterns { fits(pattern, 0, name, 0) }
}

// Whether the rest of the pattern, from `at`, stands for all the rest of the name, from `name_at`.
spec fn fits(pattern: [u8], at: Int, name: [u8], name_at: Int) -> Bool {
  decreases pattern.size - at + name.size - name_at

  if not (0 <= at <= pattern.size and 0 <= name_at <= name.size) { return false }
  if at == pattern.size { return name_at == name.size }
  if pattern[at] == '*' {
    fits(pattern, at + 1, name, name_at)
      or (name_at < name.size and fits(pattern, at, name, name_at + 1))
  } else {
    name_at < name.size
      and name[name_at] == pattern[at]
      and fits(pattern, at + 1, name, name_at + 1)
  }
}

// After a mismatch, only the latest star takes another byte, since it can take whatever an earlier
// one could. So the time is at most the product of the two sizes.
fn matches(pattern: [u8], name: [u8]) -> Bool {
  claim result == fits(pattern, 0, name, 0)

  var at = 0, name_at = 0, star: Int? = none, star_end = 0
  while at < pattern.size or name_at < name.size {
    invariant 0 <= at <= pattern.size and 0 <= star_end <= name_at <= name.size
    invariant if star is some(latest) {
      0 <= latest < at and pattern[latest] == '*' and name_at - star_end == at - latest - 1
    }

    invariant fits(pattern, 0, name, 0)
      == (fits(pattern, at, name, name_at)
        or (star is some(latest) and fits(pattern, latest, name, star_end + 1)))

    if at < pattern.size and pattern[at] == '*' {
      proof if star is some(latest) and fits(pattern, latest, name, star_end + 1) {
        next_star_fits(pattern, latest, at, name, star_end + 1, name_at)
      }

      (star, star_end) = (at, name_at)
      at += 1
    } else if at < pattern.size and name_at < name.size and pattern[at] == name[name_at] {
      (at, name_at) = (at + 1, name_at + 1)
    } else if star is some(latest) and star_end < name.size {
      star_end += 1
      (at, name_at) = (latest + 1, star_end)
    } else {
      return false
    }
  }

  true
}

// If the pattern fits from `at`, it fits from the next star too, at any place up to where the bytes
// between them lead.
proof fn next_star_fits(pattern: [u8], at: Int, star: Int, name: [u8], name_at: Int, place: Int) {
  require 0 <= at <= star < pattern.size and pattern[star] == '*'
  require every between in at + 1..star { pattern[between] != '*' }
  require fits(pattern, at, name, name_at)
  require 0 <= place <= name_at + star - at - if at < star and pattern[at] == '*' { 1 } else { 0 }
  claim fits(pattern, star, name, place)
  decreases star - at + name.size - name_at

  if at == star {
    star_takes_more(pattern, star, name, name_at, place)
  } else if pattern[at] != '*' {
    next_star_fits(pattern, at + 1, star, name, name_at + 1, place)
  } else if fits(pattern, at + 1, name, name_at) {
    next_star_fits(pattern, at + 1, star, name, name_at, place)
  } else {
    next_star_fits(pattern, at, star, name, name_at + 1, place)
  }
}

proof fn star_takes_more(pattern: [u8], star: Int, name: [u8], name_at: Int, place: Int) {
  require 0 <= star < pattern.size and pattern[star] == '*'
  require fits(pattern, star, name, name_at) and 0 <= place <= name_at
  claim fits(pattern, star, name, place)
  decreases name_at

  if place < name_at { star_takes_more(pattern, star, name, name_at - 1, place) }
}

test matches {
  "cache", "cache"       => true
  "cache", "caches"      => false
  "cache", "a cache"     => false
  "cache", "Cache"       => false
  "*.tmp", ".tmp"        => true
  "*.tmp", "a.tmp.tmp"   => true
  "*.tmp", "b.tmp.txt"   => false
  ".*", ".hidden"        => true
  ".*", "a.txt"          => false
  "c*c*e", "cache"       => true
  "a*a", "a"             => false
  "a**", "a"             => true
  "*b", "*ab"            => true
  "?.tmp", "a.tmp"       => false
  "[a]", "a"             => false
  `?[a]\*`, `?[a]\b`     => true
  [0xc3, '*'], "\u{e9}"  => true
  ['*', 0xff], [0, 0xff] => true
}

test "a worker gets the same patterns, whatever their bytes" (exclusions: Exclusions) {
  expect Exclusions.of(exclusions.arguments()) == exclusions
}

test "many stars take little time" { expect not matches("{"*a".repeat(100)}b", "a".repeat(255)) }
