// An element's text as a quotation would spell it, so that a term is found there, but without any
// notes or deleted words. Repealed words stay, with no label.
import ./vocabulary { treatment_of }
import ./xml { Element }

// What the element adds to the text around it.
pub fn of(element: Element) -> Text {
  match treatment_of(element.name) {
    :script(label) => {
      words = inside(element)
      if words.is_blank() { words } else { "[{label}: {words.trim()}]" }
    }
    :aside(_) | :placeholder(_) | :skipped => ""
    :inline => inside(element)
    :provision | :number | :heading | :block | :row | :cell | :space => " {inside(element)} "
  }
}

// The text of its content, whatever the element itself is.
pub fn inside(element: Element) -> Text {
  var text = ""
  for node in element.content {
    match node {
      :text(words) => text.add(words)
      :element(child) => text.add(of(child))
    }
  }

  text
}
