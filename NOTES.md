# Notes

## Open questions
- **How is a scope marked?** SPEC.md speaks of a "marked scope", but Akoma Ntoso has no markup for one. We read a `scope="#part_2 #sec_9"` attribute, on the `<def>` or on the nearest element around it. Words such as "In this Part" are quoted, but not interpreted. A definition with no mark applies to the whole law, and the packet says that this was assumed.
- **Which is narrower, when two scopes overlap and neither holds the other?** We call them equal competitors, and show both.
- **Does a local meaning reach into a general definition?** Say that "tenant" is defined for the whole law by the word "dwelling", which Part 3 redefines. We read that definition with the general meaning of "dwelling". Part 3's is shown only if quoted words that stand in Part 3, or define something for it, use the word.

## Rules that must always hold
1. What is quoted is what the law says, word for word, and I can see where something was left out.
2. If a quoted word has a special meaning there, I am shown its definition, and never one whose scope doesn't reach it.
3. The narrowest definition that applies is used. If several are equally narrow, I see them all.
4. A list item never comes without its introductory words.
5. No provision is quoted twice.
6. References are followed as deep as I asked and no deeper, and each one that wasn't followed is listed.
