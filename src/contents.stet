// Lists a law's provisions, for a reader who hasn't named one.
import ./citation { cite, e_id_suffix, has_label }
import ./law { Id, Law }
import ./repeal_flags { has_repealed_name, repeal_flag }

// A line for each provision that has a citation of its own.
pub fn lines(law: Law) -> List<Text> {
  var listed = List<Text>()
  for id in 0..law.provisions.size {
    if not has_label(law, id) { continue }
    indent = "  ".repeat(law.path_to(id).count(step => step != id and has_label(law, step)))
    flag = if has_repealed_name(law, id) { repeal_flag } else { "" }
    listed.push("{indent}{describe(law, id)}{e_id_suffix(law, id)}{flag}")
  }

  listed
}

// A citation with the provision's heading, if it has one.
fn describe(law: Law, id: Id) -> Text {
  citation = cite(law, id)
  heading = law.own_text(id, :heading) else return citation
  if law.is_numbered(id) { "{citation}: {heading}" } else { citation }
}
