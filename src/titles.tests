// Which words make the law's title.
import ./markup
import ./samples { act, law_of, packet_of, prose, section }

test "a title can't pass for a quotation" {
  law = law_of(prose("<docTitle>&gt; 3 Tonnes Act</docTitle>") + section(1, ""))
  report = packet_of(law).lines()
  expect report[1] == " > 3 Tonnes Act"
}

test "a law's title never comes from a note, a deletion or a quotation" {
  aside = each("authorialNote", "del", "quotedText", "quotedStructure", "embeddedStructure")
  title = each("docTitle", "shortTitle")
  words = "<{aside}><{title}>Other Act</{title}></{aside}><{title}>Rent Act</{title}>"
  expect law_of(prose(words)).title == "Rent Act"
}

test "a title's deleted words and notes don't pass for part of it" {
  title = "<docTitle>Rent<br/><del>Control </del>Act<remark>Renamed.</remark></docTitle>"
  expect law_of(prose(title)).title == "Rent Act"
}

test "repealed words are no part of the title of a law that's in force" {
  title = each(
    "<docTitle status='removed'>Old Act</docTitle><docTitle>Rent Act</docTitle>",
    "<b status='removed'><shortTitle>Old Act</shortTitle></b><shortTitle>Rent Act</shortTitle>",
    "<docTitle><b status='removed'>Old Act</b></docTitle><docTitle>Rent Act</docTitle>",
    "<docTitle>Rent <b><i status='removed'>Control</i></b> Act</docTitle>",
  )
  expect law_of(prose(title)).title == "Rent Act"
}

test "a law that's repealed as a whole keeps its title" {
  source = act(prose("<docTitle>Rent Act</docTitle>")).replace("<act>", "<act status='removed'>")
  expect markup.read(source).title == "Rent Act"
}
