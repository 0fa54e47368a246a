// An interpretation section often lists its definitions as bare paragraphs. This tells them apart,
// so that one can be quoted without the rest. A wrong cut would hide words that the reader needs,
// so they're divided only if it's plain where every paragraph belongs.
import unicode
import ./plain_text
import ./punctuation { ends_in_dash_or_colon }
import ./vocabulary { is_block_list_or_table, is_own_text, may_be_in_run, treatment_of }
import ./xml { Element, Node }

pub data Run { nodes: [Node], is_definition: Bool }

// A paragraph, a list or a table that has words. `at` is its position among its parent's nodes.
type Block { at: Size, element: read Element, words: Text }

type Purpose = introduces | defines | continues | unclear

// Divides an element's content into runs. A definition runs from the paragraph with its <def> up to
// the next definition, so it keeps any list or exception that follows it.
pub fn runs_in(element: Element) -> List<Run> {
  nodes = element.content[..]
  undivided: List<Run> = [Run { nodes, is_definition: false }]
  if not has_run_of_definitions(element) { return undivided }

  blocks = blocks_in(nodes)
  var runs = List<Run>(), start = 0, is_definition = false
  for index, block in blocks {
    purpose = purpose_of(blocks, index)
    match purpose {
      :introduces | :defines => {
        runs.push(Run { nodes: nodes[start..block.at], is_definition })
        start = block.at
        is_definition = purpose == :defines
      }
      :continues => {}
      // What comes before the first definition is quoted with them all.
      :unclear => if is_definition { return undivided }
    }
  }

  runs.push(Run { nodes: nodes[start..], is_definition })
  runs
}

// Introductory and closing words are never divided, since every item needs all of them.
fn has_run_of_definitions(element: Element) -> Bool {
  (element.name == "content" or treatment_of(element.name) is :provision)
    and element.content.count(node => node is :element(child) and has_own_def(child)) > 1
    and not element.content.any(node => node is :element(child) and not may_be_in_run(child.name))
}

fn blocks_in(nodes: [Node]) -> List<Block> {
  var blocks = List<Block>()
  for at, node in nodes {
    :element(element) = node else continue
    words = copy unicode.trim(plain_text.inside(element))
    if not words.is_empty() { blocks.push(Block { at, element, words }) }
  }

  blocks
}

fn purpose_of(blocks: [Block], index: Size) -> Purpose {
  block = blocks[index]
  is_before_def = blocks.get(index + 1) is some(next) and has_own_def(next.element)
  if block.element.name == "p" and ends_in_dash_or_colon(block.words) and is_before_def {
    // "In this Part—" starts afresh, but "where—" is in the middle of a definition.
    return if block.starts_sentence() { :introduces } else { :unclear }
  }

  if has_own_def(block.element) {
    return if block.starts_sentence() or block.starts_with_term() { :defines } else { :unclear }
  }

  continues = match block.element.name {
    // The last paragraph may close the whole list, unless it's an item such as "(b) a bus".
    "p" => not block.starts_sentence() and (index < blocks.size - 1 or block.words.starts_with("("))
    // A list that follows a finished clause may be introduced by any of the paragraphs before it.
    name if is_block_list_or_table(name) => index > 0 and not blocks[index - 1].ends_clause()
    else => false
  }

  if continues { :continues } else { :unclear }
}

fn Block.starts_sentence(self) -> Bool {
  @words.chars.first() is some(char) and unicode.is_upper(char)
}

// One word may come first, as in "a <def>lease</def> includes".
fn Block.starts_with_term(self) -> Bool {
  term = first_term_in(@element) else return false
  (before, _) = @words.cut_text(unicode.trim(term))
  unicode.words(before).count(word => word.chars.any(unicode.is_letter)) <= 1
}

fn Block.ends_clause(self) -> Bool {
  (_, ending) = unicode.split_suffix_where(@words, unicode.is_punctuation_or_symbol)
  not ends_in_dash_or_colon(@words) and ending.chars.any(char => char is '.' | ';' | '。' | '；')
}

// A <def> in one of a list's items doesn't count.
fn has_own_def(element: Element) -> Bool {
  match element.name {
    "p" => first_term_in(element) is not none
    "blockList" => element.content.any(node => {
      node is :element(child) and child.name == "listIntroduction" and has_def_in_own_words(child)
    })
    else => false
  }
}

fn has_def_in_own_words(element: Element) -> Bool {
  if not is_own_text(element.name) or treatment_of(element.name) is :provision { return false }
  element.name == "def"
    or element.content.any(node => node is :element(child) and has_def_in_own_words(child))
}

// The words of the first <def>.
fn first_term_in(element: Element) -> Text? {
  if not is_own_text(element.name) { return none }
  if element.name == "def" { return plain_text.inside(element) }
  for node in element.content {
    if node is :element(child) and first_term_in(child) is some(term) { return term }
  }

  none
}
