// Labels, such as a speech's speaker or a page's number.

// Labels are compared by their bytes. In UTF-8, that's the order of their code points.
pub type Label = Text

pub fn trimmed(text: Str) -> Str { text.trim_chars(" ") }

// Which of a layer's spans are meant.
pub type Selection = all | unlabelled | labelled(Label)
