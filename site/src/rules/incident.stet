// Something that has happened in a figure, which the book may want to remark on.
pub type Incident =
  | pulled
  | twanged
  | stretched
  | shattered
  | label_crumbled
  | snagged
  | word_crumbled
  | plucked
  | swept
  | clumped
  // A moon has named itself.
  | named(Text)
  | named_by_pupil(Text)
  | name_refused
  | page_emptied
  | picked
  | reprinted
  | misprinted(wrong: Text, right: Text)
  // A reprint has left every word in place, with some misprints or with none.
  | returned
  | restored
  | combed
  | professor_caught
  | professor_freed
  | crackled
  | played(u8)
  | exchanged
