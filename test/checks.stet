// What the scripts in this folder share.

import importdigest { Digest, Options, Row, digest }

pub fn check(holds: Bool, what: Str) {
  if not holds { panic("expected that {what}") }
}

pub fn timed_digest(name: Str, rows: [Row], options: Options) -> Digest {
  start = Clock.monotonic()
  found = digest(rows, options)
  elapsed = Clock.monotonic() - start
  Console.print("{name}: {found.errors.with_commas()} errors in {elapsed}")

  // Each takes a few seconds at most, where a careless search would take minutes. This leaves room
  // for a busy machine.
  check(elapsed < 20s, "the digest is quick")

  counted = found.findings.sum(finding => finding.errors) + found.remainder.errors
  check(counted == rows.sum(row => row.errors.size), "every error is counted once")
  found
}
