// An aside is some words that are set apart from their sentence. They're quoted under a label and
// searched by themselves, and the sentence is read as if they weren't there.

pub table Aside | label: Str {
  note          | "note"
  remark        | "remark"
  deletion      | "deleted"
  repeal        | "repealed"
}

// What's left in the sentence in place of these words: a space, or nothing.
pub fn Aside.gap(self, words: Str) -> Text {
  (is_spaced_before, is_spaced_after) = (words.trim_start() != words, words.trim_end() != words)

  // Letters may be deleted or repealed in the middle of a word, but a note ends one.
  parts_words = match self {
    :note | :remark => true
    :deletion => is_spaced_before or is_spaced_after
    :repeal => is_spaced_before and is_spaced_after
  }

  if parts_words { " " } else { "" }
}
