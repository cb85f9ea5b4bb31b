# Reviews
Since these reviews, bugs 1 and 2 of each have been fixed. So have the small word that chose between two works, and the initials of `Tolkien, JRR`. README.md now gives the limit for a file that's cut short. The rest are still open.

## 2027-01-09, at ca91a39
I tried the built server with odd names and titles in all three styles, odd spaces in commands, requests cut off, a stranger, and `FINISH` sent back as input. I damaged, cut, replaced, deleted and linked saved files, and had four connections race to `OPEN` one thesis. About 3,400 random dialogues, a fifth of them with a kill and a restart, showed no unreported change to a chapter, no shared short form and no question raised by a `+`. The largest thesis finished the same in two upload orders. Nothing panicked, and I found no bug in the `[@+` markers.

### Bugs, worst first
1. **`OPEN` drops several saved changes from a damaged file without warning, and overwrites the file.**
   - Input: `SAVE`, and then send chapters 1 to 5, each a line such as `Chapter 4 text.` Stop the server. In the saved file, change one letter of chapter 4's text and one of chapter 5's. Start it, and `OPEN`.
   - Right: `ERR storage`, with the file left alone, as when only chapter 3 is damaged. NOTES.md excuses damage to "just its last change", and no crash can damage two.
   - Got: `THESIS apa | 2 | 1 2 3` and `OK 0 open`. The file was rewritten, so the nearly whole text of chapters 4 and 5 is gone for good. With a letter changed in all five, no chapter was left. Zeroing the file's last 128 bytes lost three chapters in the same way.

2. **The server guesses between two works by one author, if the name has dots in only one.**
   - Input: `SOURCE air | U.S. EPA | 2019 | Air quality`, `SOURCE water | US EPA | 2019 | Water quality`, and a chapter with `[@US EPA 2019] [@U.S. EPA 2019]`.
   - Right: two questions, with both works as options, as when both sources say "US EPA". NOTES.md says that "U.S." is "US" and that the server never guesses, and both markers give just that author and year.
   - Got: `OK 0 open`, and `(US EPA, 2019b) (U.S. EPA, 2019a)`. So a writer who meant the air report by `[@US EPA 2019]` cites the water report, and isn't told.

3. **Dots can still make one work into two, or hide a clash.** NOTES.md says that dots don't make a name or a title different.
   - Input: `SOURCE a | Smith, John | 2019 | A U.S. perspective on kelp`, and then source `b`, the same but with `US`. Or two that differ only as `The Ph.D. glut` and `The PhD glut`.
   - Right: `ERR duplicate`, as for `The U.S. coast` and `The US coast`.
   - Got: `OK`. Cited in both spellings, the one work is in the bibliography twice, as 2019a and 2019b. `«Kelp» today` and `“Kelp” today` are also both accepted, though a quote's shape isn't meant to count.
   - Likewise, 2019 works by `U.S. E.P.A.` and `US EPA` should get year letters. They finish as `(U.S. E.P.A., 2019)` and `(US EPA, 2019)`.

4. **Different authors get year letters that they don't need.**
   - Input: cite one 2019 work each by `Smith, Al`, `Smith, Ann` and `Smith, Amy Lee`, in APA.
   - Right: `Al Smith, 2019` and `A. L. Smith, 2019`. They're already distinct, and NOTES.md says that dots do count in a given name.
   - Got: `Al Smith, 2019a` and `A. L. Smith, 2019b`, so the bibliography has a 2019b by someone with no 2019a. `O, Jin`, `O, Kim` and `Jo, Min` likewise give `J. O, 2019b` and `Jo, 2019a`.

### For the owner to decide
Each of these follows README.md or NOTES.md, or isn't ruled out by them, but could hurt a writer. I saw them all.

- **An organization with a comma in its name is taken for a person.** `Department for Environment, Food and Rural Affairs` is cited as `Department for Environment (2019)`, and listed as `Department for Environment, F. a. R. A.` `Apple, Inc.` is listed as `Apple, I.` There's no warning, and no way to keep the comma.
- **A citation of a work that isn't in the list can match another, with no question.** `[@World Bank 2019]` matched the World Health Organization's "Blood bank safety". `[@de Silva 2019]` matched "de Souza; Silva", `[@Adam Smith]` matched Craig Smith's book about him, and `[@Jones, in press]` matched Jones's "Women in the press" of 2010.
- **"Smith, J." and "Smith, John" are two people.** With a 2019 work under each, `[@John Smith 2019]` takes the second with no question.
- **After a misspelled `CHAPTER`, or a line of just `.` in the text, the rest runs as commands.** After `CHAPTER2`, a line of text that read `Forget` deleted the saved thesis.
- **A file that's cut short opens as an earlier thesis.** Cut to half its size, it lost four of five chapters, with no warning. Unlike bug 1, the file alone can't show that this wasn't a crash.
- **An edit can undo an overruled match without a question.** Adding "not" just before the marker gave a `LOST` line and `OK 0 open`, and `FINISH` cited the overruled work again.
- **A `;` in a locator begins another citation.** With a source whose key is `12`, `[@brown | pp. 3; 12]` gave `(Brown, 2010, pp. 3; Wu, 2001)`.
- **Look-alikes and near duplicates.** "Cole" with a Latin and a Cyrillic C gave two citations that look the same. "Kelp: a history" and "Kelp. A history" are both accepted, while one author's two pieces called "Editorial", in different journals in one year, are refused as one.
- **The bibliography can look wrong.** It's sorted by given names that it doesn't show, so `Smith, J. Z.` (Jane) comes before `Smith, J. A.` (John). "The World Bank" is under T, and `Tolkien, JRR` is listed as `Tolkien, J.`
- **Sending sources after the chapters is slow on the largest thesis.** With 20,000 citations already sent and saved, 3,000 sources took 66 s. Sent first, and unsaved, they took 1 s.

## 2027-01-09, second review, at 6b5adb4
The code is as it was at the review above, so its findings stand, and I looked elsewhere. I tried French, Turkish and other non-English names and titles, and references and markers as they'd be pasted from other tools. On the server, I tried the size limits to the byte, half-closed, slow and silent connections, a full server, SIGTERM, writes that fail, and a data folder that was moved or replaced. I didn't wait out the two-hour timeout.

Three random runs found nothing. About 3,000 edits kept and lost just the answers that a model of README.md did. In 2,500 theses of namesakes, the order of sources and chapters didn't matter, `AFFECTED` agreed with `REVISED`, and each citation led to just its own entry. And 2,500 theses of odd Unicode caused no panic, and the fifth of them that were saved reopened the same.

### Bugs, worst first
1. **The server cites the wrong work without asking, if a title's word is next to an apostrophe.**
   - Input: these two sources, and a chapter with `[@Foucault archéologie | p. 12]`.

         SOURCE savoir | Foucault, Michel | 1969 | L'archéologie du savoir
         SOURCE mots | Foucault, Michel | 1966 | Les mots et les choses: une archéologie des sciences humaines

   - Right: a question with both options, as when the first title is `Archéologie du savoir`. Both titles have that word, and README.md calls a match certain only when exactly one source has all the words.
   - Got: `OK 0 open`, and `(Foucault, 1966, p. 12)`. The 1969 book, which the writer most likely meant, isn't in the bibliography. Sending it after the chapter raises no question either.
   - Likewise, `[@Lack Darwin]` takes Lack's "Belief after Darwin" over his "Darwin's finches".

2. **A dot inside brackets in a given name garbles the citation and the entry.**
   - Input: cite `SOURCE kelp | Smith, John (Ed.) | 2019 | Kelp` and a work by `Smith, Kate`, in APA.
   - Right: a citation and an entry with no stray bracket, as for `Smith, John (Jack)`, or else `ERR bad`. Any list with an edited book may have such a name.
   - Got: `(J. E. ) Smith, 2019)` in the chapter, and `Smith, J. E. ). (2019). Kelp.` in the bibliography. `Smith, Robert (R.J.)` gives `(R. R. J. ) Smith, 2019)`.

3. **A Turkish name in capitals is another author.** NOTES.md says that case doesn't make a name or a title different.
   - Input: `SOURCE a | Yılmaz, Ali | 2019 | Deniz`, and then source `b`, the same but with `YILMAZ`.
   - Right: `ERR duplicate`, as for `Yilmaz` and `YILMAZ`.
   - Got: `OK`. Cited under both keys, the one work is in the bibliography twice.
   - Likewise, two 2019 works by `Şahin, Ali` and `ŞAHİN, Ali` should get year letters. They finish as `(Şahin, 2019)` and `(ŞAHİN, 2019)`.

4. **Some titles are filed without their first letter, and so get the wrong year letter.**
   - Input: cite John Smith's 2019 works `Biology teaching`, `A.I. and you` and `À propos`.
   - Right: `Biology teaching` last. NOTES.md ignores only a leading "A", "An" or "The", and says that dots don't count, so "A.I." is "AI".
   - Got: `Biology teaching` first, with the others filed under I and P. `A/B testing` is filed under B, and `A-level results` under L.

### For the owner to decide
Each of these follows README.md or NOTES.md, or isn't ruled out by them, but could hurt a writer. I saw them all.

- **A small word can choose between two works.** With the World Bank's "Poverty in Africa" and "The future of work", both of 2019, `[@the World Bank 2019]` takes the second with no question. `[@Marks and Spencer 2021]` likewise takes whichever of Marks & Spencer's works has "and" in its title.
- **A page that doesn't follow `|` is dropped.** `[@smith kelp, p. 12]` gets a question about the work, and after the answer it finishes as `(Smith, 2019)`. `[@Smith 2019: 2]` took his "Tides, part 2" over his "Kelp forests", with no question.
- **Near-markers stay in the finished thesis, with no warning.** `[see @smith]`, `[-@smith]` and `[ @smith]` come back as they were, and cite nothing. So does `\\[@smith]`, a marker after LaTeX's line break.
- **A chapter with no closing `.` swallows the next one.** So does one whose `.` has a space after it. Chapter 2's command and text, and any `SOURCE` line before them, became part of chapter 1, with `OK 0 open`.
- **Authors in another format are accepted, and come out wrong.** `Lee, Ann; et al.` is cited as `Lee & et al.`, and `Wu, Li et al.` is listed as `Wu, L. e. a.` One work was accepted three times, under `van der Berg, Jan`, `Berg, Jan van der` and `Jan van der Berg`.
- **Some entries are out of the usual order.** Names that begin with Æ, Œ or Ħ come after Zola, and "Report, vol. 10" gets its year letter before "Report, vol. 2".
- **Replacing the data folder under a running server lets a second server in.** I moved it away and copied it back, as a restore from a backup might. Both servers then took changes to one thesis with `OK`, and the second one's chapter was lost.
