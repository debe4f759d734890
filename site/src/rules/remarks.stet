// What the caption has to say.
import ./incident { Incident }

// The lines are used in order, and the last is repeated unless the matter is trifling.
pub data Remarks { gravity: Gravity, lines: Lines }
type Lines = List<Text> where it.size > 0

// What the pupil has typed is personal, and is answered whatever else is going on.
pub type Gravity = trifling | regrettable | grave | personal

pub fn on(incident: Incident) -> Remarks {
  match incident {
    :pulled => trifling(["The pupil will kindly let go of that.", "It is not a handle."])
    :twanged => trifling(["Something has been jostled. No more will be said about it."])
    :stretched => regrettable([
      "The moon is not supposed to be that shape.",
      "A second moon, making the same mistake.",
      "A moon, briefly.",
    ])
    :shattered => grave([
      "The pupil has been careless.",
      "The pupil has been careless again.",
      "It can no longer be called carelessness.",
      "A letter has been sent to the pupil’s parents.",
      "The usual.",
    ])
    :label_crumbled => trifling(["That label was the property of the school."])
    :snagged => trifling([
      "The text is not part of the figure.",
      "The pupil is advised to read more quickly.",
      "That sentence would have been in the examination.",
      "The author spent eleven years on this chapter.",
    ])
    :word_crumbled => trifling(["Some words have been abridged."])
    :plucked => regrettable([
      "A sentence is not a banjo.",
      "This is not what is meant by stressing a syllable.",
      "The prose is highly strung, and should be left alone.",
    ])
    :swept => trifling([
      "It is rather late to start tidying up.",
      "The pupil has missed a bit.",
      "Fingers are not astronomical instruments.",
    ])
    :clumped =>
      regrettable(["A new moon has formed, without permission.", "Another moon, of a sort."])
    :named(name) => grave([
      "A planet and its “{name}”. Spelling: 2 out of 10.",
      "It now wishes to be known as “{name}”.",
      "The examiners will not accept “{name}”.",
      "For “{name}”, read “moon” throughout.",
    ])
    :named_by_pupil(name) => personal([
      "“{name}”. The Observatory was not consulted.",
      "The pupil will not grow fond of “{name}”.",
      "It is a specimen, and not “{name}”.",
      "“{name}” may not be taken home.",
    ])
    :name_refused =>
      personal(["That name is not available.", "The pupil will think of another name."])
    :page_emptied => grave(["For a full explanation, see the ring."])
    :picked => regrettable([
      "The pupil will stop picking at the text.",
      "It will never heal if it is picked.",
    ])
    :reprinted => grave([
      "The pupil is not a licensed printer.",
      "A second impression. It is not a good one.",
      "The moon is not to be used as stationery.",
    ])
    :misprinted(wrong, right) => grave([
      "Erratum: “{wrong}” should read “{right}” here.",
      "“{wrong}” is not what the author wrote.",
      "The pupil will look up “{wrong}” after school.",
      "For “{wrong}” the publishers are not to blame.",
    ])
    :returned => grave([
      "All the words are back, in a manner of speaking.",
      "This is not the condition in which it was issued.",
    ])
    :restored => grave(["No fault can be found. The search continues."])
    :professor_caught => grave([
      "The Professor is no longer to scale.",
      "The Professor is on sabbatical.",
      "The Professor is doing his rounds.",
    ])
    :professor_freed => grave([
      "The Professor will see the pupil afterwards.",
      "The Professor is not angry, merely disappointed.",
    ])
    :crackled => trifling(["Ice is mostly surface noise."])
    :played(_) => trifling([
      "This is not music.",
      "The chapter, arranged for gramophone.",
      "The author’s foot is not tapping.",
    ])
    :exchanged => trifling(["A figure 8.", "It does not matter who started it."])
    :combed =>
      trifling(["The alphabet, being combed.", "Everything is in order, in the worst sense."])
  }
}

fn trifling(take lines: Lines) -> Remarks { Remarks { gravity: :trifling, lines } }
fn regrettable(take lines: Lines) -> Remarks { Remarks { gravity: :regrettable, lines } }
fn grave(take lines: Lines) -> Remarks { Remarks { gravity: :grave, lines } }
fn personal(take lines: Lines) -> Remarks { Remarks { gravity: :personal, lines } }
