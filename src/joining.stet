// Plain joins, with claims that they lose nothing.
//
// These are only here for the proof that a warning reaches the printed report. With a bare `join`
// in their place, `report.text` prints the same, but the prover can't follow a line through it.

// Puts each line on a line of its own.
pub fn paragraph(lines: [Text]) -> Text {
  claim every line in lines { result.contains(line) }

  joined(lines.map(line => "{line}\n"), "")
}

// Joins the parts, and loses nothing that they say.
pub fn joined(parts: [Text], separator: Str) -> Text {
  claim if parts.size > 0 { result.starts_with(parts[0]) }
  claim every part in parts {
    every words: Text {
      if part.contains(words) { result.contains(words) }
    }
  }

  proof join_keeps_parts(parts.map(part => part.bytes), separator)
  parts.join(separator)
}

// The same two facts about bytes, which is how the prover sees a text.
proof fn join_keeps_parts(parts: [[u8]], separator: [u8]) {
  claim if parts.size > 0 { parts.join(separator).starts_with(parts[0]) }
  claim every part in parts {
    every words: Text {
      if part.contains(words) { parts.join(separator).contains(words) }
    }
  }
}
