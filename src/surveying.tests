// A helper for the tests of regions.
import ./contacts
import ./figure { Figure }
import ./parts { Layout, Survey }

fn layout_of(figure: Figure) -> Layout {
  Layout.of(figure, contacts.find(figure, figure.indexes()))
}

// Asks a question of a glyph's surveys from before and after rounding, which only last that long.
pub fn ask_surveys(
  original: Figure,
  rounded: Figure,
  question: fn(Survey, Survey) -> Bool,
) -> Bool {
  question(
    Survey { figure: original, layout: layout_of(original) },
    Survey { figure: rounded, layout: layout_of(rounded) },
  )
}
