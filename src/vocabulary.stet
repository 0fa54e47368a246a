// The subset of Akoma Ntoso that's understood: what each element means for a law's structure.
// Every list of element names is here. A Provision's `kind` can be tested as a name too, since it's
// the element's name, unless a `name` attribute gives another.
import ./asides { Aside }
import ./xml { Element }

pub type Treatment =
  | provision
  | number
  | heading
  | block  // Its text starts a new passage.
  | row
  | cell
  | space
  | aside(Aside)       // A repeal isn't among these, since any element can mark one.
  | script(Text)       // Its text is raised or lowered, which takes a label to show.
  | placeholder(Text)  // It can't be shown as plain text.
  | skipped            // It isn't part of the law's words.
  | inline

// Provisions that gather sections, and aren't needed to cite them.
const groupings: List<Text> = [
  "body", "mainBody", "attachments", "components", "book", "tome", "part", "subpart", "title",
  "subtitle", "chapter", "subchapter", "division", "subdivision",
]

const other_provisions: List<Text> = [
  "section", "subsection", "article", "rule", "subrule", "paragraph", "subparagraph", "clause",
  "subclause", "list", "sublist", "point", "indent", "alinea", "level", "proviso", "transitional",
  "hcontainer", "crossHeading", "blockList", "item", "ul", "ol", "li", "table", "tblock",
  "blockContainer", "container", "quotedStructure", "embeddedStructure", "coverPage", "preface",
  "preamble", "recitals", "recital", "citations", "citation", "conclusions", "attachment",
  "component",
]

pub const superscript = "superscript"
pub const subscript = "subscript"
pub const script_labels: List<Text> = ["[{superscript}: ", "[{subscript}: "]

pub fn is_grouping(name: Str) -> Bool { groupings.has(name) }

// A Schedule or the like, which is cited by its heading if it has no number.
pub fn is_attachment(name: Str) -> Bool {
  name is "attachment" | "component" | "schedule" | "annex" | "appendix"
}

// A list that stands among a provision's paragraphs, and not among its subdivisions.
fn is_block_list(name: Str) -> Bool { name is "blockList" | "ul" | "ol" }

pub fn is_block_item(name: Str) -> Bool { name is "item" | "li" }

pub fn is_list(name: Str) -> Bool { is_block_list(name) or name is "list" | "sublist" }
pub fn is_item(name: Str) -> Bool { is_block_item(name) or name is "point" | "indent" }

pub fn is_block_list_or_table(name: Str) -> Bool { is_block_list(name) or name == "table" }

// A run of definitions is divided into entries only if it's made of these.
pub fn may_be_in_run(name: Str) -> Bool {
  name is "num" | "heading" | "subheading" | "p" or is_block_list_or_table(name)
}

// With no number, one of these is cited by the term that it defines.
pub fn may_be_entry(name: Str) -> Bool {
  name is "definition" | "hcontainer" | "blockList" | "tr" or is_block_item(name)
}

// Whether it holds the words that introduce or complete a list.
pub fn marks_introduction(name: Str) -> Bool {
  name is "intro" | "listIntroduction" | "wrapUp" | "listWrapUp" | "wrap" | "listWrap"
}

// An element that isn't known is inline, so that its words are never lost.
pub fn treatment_of(name: Str) -> Treatment {
  match name {
    "num" => :number
    "heading" | "subheading" | "caption" => :heading
    "p" | "block" | "content" => :block
    _ if marks_introduction(name) => :block
    "tr" => :row
    "td" | "th" => :cell
    "br" | "eol" | "eop" => :space
    _ if aside_named(name) is some(aside) => :aside(aside)
    "sup" => :script(superscript)
    "sub" => :script(subscript)
    "noteRef" => :placeholder("note")
    "img" => :placeholder("image")
    "foreign" | "math" => :placeholder("formula or other embedded content")
    "meta" | "toc" => :skipped
    else => if is_grouping(name) or other_provisions.has(name) { :provision } else { :inline }
  }
}

fn aside_named(name: Str) -> Aside? {
  match name {
    "authorialNote" => :note
    "remark" => :remark
    "del" => :deletion
    else => none
  }
}

// Whether it ends the paragraph before it, and begins another.
pub fn is_block(name: Str) -> Bool {
  treatment_of(name) is :provision | :number | :heading | :block | :row | :cell
}

// Whole provisions that are quoted for another law.
pub fn is_quoted_structure(name: Str) -> Bool { name is "quotedStructure" | "embeddedStructure" }

pub fn is_quoted_for_another_law(name: Str) -> Bool {
  is_quoted_structure(name) or name is "quotedText" | "embeddedText"
}

// Notes, deleted words, and words that are quoted for another law, define nothing in this one.
pub fn is_own_text(name: Str) -> Bool {
  aside_named(name) is none and not is_quoted_for_another_law(name)
}

pub fn is_title_of_law(name: Str) -> Bool { name is "docTitle" | "shortTitle" }

// The attribute that has the element's address, if it's a reference.
pub fn address_attribute(name: Str) -> Str? {
  match name {
    "ref" | "a" | "documentRef" | "affectedDocument" | "relatedDocument" => "href"
    "rref" => "from"
    "componentRef" => "src"
    else => none
  }
}

// On a table's cell, HTML's own `scope` says which cells it's the heading of.
pub fn scope_mark(element: Element) -> Text? {
  try element.values_of("scope").first_where(value => {
    not (treatment_of(element.name) is :cell and value is "row" | "col" | "rowgroup" | "colgroup")
  })
}

// How many rows or columns a cell covers, unless it's just one.
pub fn span_of(cell: Element, attribute: Str) -> Int? {
  count = try (try cell.attribute(attribute)).trim().to_int()
  if count > 1 { count } else { none }
}

// Akoma Ntoso 2 has `id` where version 3 has `eId`.
pub fn e_id_of(element: Element) -> Str? { element.attribute("eId") else element.attribute("id") }
