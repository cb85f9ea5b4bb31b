# Notes

## Rules that must always hold
Here "work", "fit" and "certain" mean what README.md says, and its limits show where they fall
short.

1. Two different works never share a finished short citation, and a work has the same authors,
   initials and year letter in a sentence as in parentheses.
2. The bibliography lists every work that I cited exactly once, and nothing else.
3. My text outside the markers comes back unchanged, byte for byte.
4. I get the same thesis whatever order I uploaded the chapters in.
5. The server never guesses which work I meant. When two sources fit my citation, whichever was sent
   first, or its match isn't certain, it asks, and won't finish until I've answered. A `+` changes
   neither the match nor whether I'm asked.
6. If a new source changes a citation in a chapter that I've already sent, I'm told which chapter.
7. Once a change to my saved thesis gets `OK`, I can come back, and everything goes on as if I had
   never left. A crash never stops `OPEN`, and a later version opens the thesis with all its sources,
   chapters and answers. `OPEN` never drops such a change if the file shows that it wasn't the last.
8. Nobody can read or change my thesis without its code.
9. An answer never passes to a citation with another setting, and is never lost without my being
   told.

## Other rules
README.md gives most of the rules, and their limits. These are the rest.

### Matching
- A citation names a first author by the whole surname, or by a word of it that isn't "et", "al"
  or a small word, and isn't also in the title or a co-author's name.
- A single letter, a four-digit number or a co-author's given name, unless it's the first author's
  or the work's year, is a stray, and the server asks. It isn't one if the citation has it just once,
  along with that co-author's surname or a word that's next to it in the title, key or "n.d.".
- Initials that only fit by spelling a word of two or three letters, as "A. N." does "An", are
  strays too, unless the source has that word in capitals, with dots or in an organization's name.
- The letters of "U.S." or "U. S." in a surname or a title aren't words by themselves. Longer words
  with a dot between them, as in "Node.js", count both apart and as one. Numbers are never joined.
- Digits count as letters in the parts of a title's word, so "1984's" has the word "1984".
- If "JRR" in a citation fits a source's given name, a work by "J. R. R." is offered too. Without
  such a source it's only a word, as "Al" is.
- When no source fits, those that come closest are offered. A word is close to one that it begins
  or is one typo from, and that includes an author's initials, so "jar" is close to "J. R.".

### Names, short forms and entries
- For duplicates and year letters, names and titles are compared without regard to case, or to the
  shape of a dash, an apostrophe or an English quote, but accents count. A dot or a hyphen counts as
  a space. Single letters in a row are then one word, except in a given name. So "U.S." is "US", but
  "Ph.D." isn't "PhD". README.md's limits have more spellings that stay apart.
- Brackets of any shape make a note. It includes a dot just after them, and if they aren't closed it
  runs to the end of the given name. Brackets in a surname or an organization's name aren't a note.
- APA uses "et al." from three authors, and Harvard and Chicago from four. It never stands for one.
- APA and Chicago give initials to all first authors who share a surname. Harvard does so only when
  their citations would otherwise be the same. Given names are spelled out if the initials match.
- The bibliography is ordered by authors, year and title, ignoring case, accents, punctuation and a
  title's leading "A", "An" or "The". "n.d." comes first and "in press" last. Year letters follow
  that order.

### Reports
- A correction that shows only in a sentence, as from "Lee & Park" to "Lee; Park" in APA, gets
  `AFFECTED` for the chapters where it shows, and no `REVISED` line.
- When a chapter cites several new sources at once, each is reported with the chapters whose revised
  short forms it clashes with, even if another of them would have been enough to revise those.
  A form that shares its year letters with one that it clashes with counts too. Any other revised
  form, such as one whose rival is no longer cited, gets only a `REVISED` line.

### Requests
- A chapter is whole lines, so its text ends with a line break. It's refused if a marker isn't
  closed before the next "[", or has a citation with no words.
- A source or a marker is refused if it holds a control character or a mark of text direction. So
  is a source with two commas in one author.
- In a setting, a marker ends a word even with no space beside it, and `\[@smith]` is ordinary text.
- The `+` of `[@+` doesn't count toward a citation's 500 bytes. The 16 MiB of finished citations
  counts each work's form in parentheses, whichever kind of marker it's in.
- If a session's first line doesn't begin with a command, the connection is closed. A later one only
  gets `ERR`.

### Saving
- A `SAVE`, `OPEN` or `FORGET` that the disk fails gets `ERR storage`, and the connection goes on.
  After such a `FORGET` the file may be gone, until the next change or `SAVE` writes it again.
- Damage that shortens the size in the last change's header, and alters more of that change too,
  looks like two damaged changes, and gets `ERR storage`.
- A refused `OPEN` doesn't end the earlier connection. After an accepted one, even a malformed
  request or `QUIT` gets `BYE opened elsewhere` there.
