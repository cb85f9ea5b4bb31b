# Thesis Citation Session
This server finishes the citations in a thesis. You send it your sources, and chapters with rough markers such as `[@smith kelp]`. It returns the chapters with finished citations such as `(J. Smith, 2019a)`, and a bibliography, in APA, Harvard or Chicago style.

It's made for a thesis that cites several authors with one surname, or one author twice in a year. It asks you when a match is uncertain, and tells works apart by initials, further authors and year letters. When a new source changes a citation in an earlier chapter, it tells you which chapter.

## Starting the server

    stet build
    tmp/main --listen 127.0.0.1:7000 --data data

`--data` names the folder for saved theses, which is created if need be. Without it, nothing can be saved. There's no sign-in or encryption, so run the server only for writers you trust.

## From sources to a finished thesis
Connect with any line-based TCP client, such as `nc 127.0.0.1 7000`. Type the lines that are shown after `>`, without that sign. The other lines are the server's.

First choose a style and send your sources. Each begins with a key, which is your own name for it.

    > STYLE apa
    OK 0 open
    > SOURCE kelp | Smith, John | 2019 | Kelp forests | Tide Press
    OK 0 open
    > SOURCE tides | Smith, John | 2019 | Tides
    OK 0 open
    > SOURCE sand | Smith, Kate | 2019 | Sand
    OK 0 open

Then send each chapter, and end it with a line that has just a dot. `OK 0 open` says that no question is open.

    > CHAPTER 1
    > Kelp grows fast [@smith kelp | p. 12].
    > .
    OK 0 open

The next chapter cites Kate Smith, so John Smith now needs his initial in chapter 1. Its second citation fits two of his works, so the server asks which you mean.

    > CHAPTER 2
    > The shore moves [@smith sand; john smith].
    > .
    REVISED kelp | Smith, 2019 | J. Smith, 2019 | 1
    AFFECTED sand | 1
    ASK 2.2 | line 1 | john smith | 2 sources fit
    OPTION kelp | Smith, John | 2019 | Kelp forests
    OPTION tides | Smith, John | 2019 | Tides
    OK 1 open

Answer with the work's key. Two of his works from 2019 are then cited, so they get letters.

    > ANSWER 2.2 tides
    REVISED kelp | J. Smith, 2019 | J. Smith, 2019a | 1
    AFFECTED tides | 1
    OK 0 open

Once no question is open, ask for the finished thesis.

    > FINISH
    CHAPTER 1 1
    Kelp grows fast (J. Smith, 2019a, p. 12).
    CHAPTER 2 1
    The shore moves (K. Smith, 2019; J. Smith, 2019b).
    BIBLIOGRAPHY 3
    Smith, J. (2019a). Kelp forests. Tide Press.
    Smith, J. (2019b). Tides.
    Smith, K. (2019). Sand.
    OK 0 open
    > QUIT
    OK bye

Each connection has a thesis of its own, which is gone when the connection ends. To keep it, send `SAVE` first, as [Saving and coming back](#saving-and-coming-back) describes.

## What every writer needs
### Commands
Everything is UTF-8, in lines that end in LF or CR LF. Commands can come in any order.

- `STYLE apa`, `harvard` or `chicago` selects the style, which is `apa` at first.
- `SOURCE key | Surname, Given; Surname, Given | year | title | details` adds a source. The year may be `n.d.` or `in press`, and the details are optional. An organization has no comma in its name, and a suffix goes with the surname, as in `King Jr., Martin Luther`.
- `CORRECT`, with the same fields, replaces the source that has that key. A source can't be removed, but one that isn't cited stays out of the bibliography.
- `CHAPTER 3` is followed by the text, and then by a line with just `.`. If the text has such a line, choose another ending, as in `CHAPTER 3 <<END`. Nothing is escaped. Sending a number again replaces that chapter, and sending no text removes it.
- `QUESTIONS`, or `QUESTIONS 3` for one chapter, lists the first 20 open questions.
- `ANSWER 3.2 key` says which work the second citation in chapter 3 means. It can name any source, and can overrule a match. It's for that one citation, and it outlasts new and corrected sources.
- `FINISH` returns each chapter and the bibliography, once no question is open. `CHAPTER 3 40` and `BIBLIOGRAPHY 40` say how many lines follow. You can go on working afterward.
- `QUIT` ends the session.

### Markers
A marker is `[@words]`. Its words may be authors' names or initials, the year, words of the title, or the key, in any order and with any case or accents. A `;` separates works, which keep their order, and a `|` begins a page or another locator. `\[@` isn't a marker, and keeps its backslash.

A marker that begins with `[@+` has its names in the sentence, and any other is written in parentheses. These are in APA:

| Marker | Finished |
|-|-|
| `[@smith kelp \| p. 12]` | `(Smith, 2019a, p. 12)` |
| `[@+smith kelp \| p. 12]` | `Smith (2019a, p. 12)` |
| `[@lee; smith kelp; wang]` | `(Lee & Park, 2020; Smith, 2019a; Wang et al., n.d.)` |
| `[@+lee; smith kelp; wang]` | `Lee and Park (2020), Smith (2019a), and Wang et al. (n.d.)` |

A match is certain when exactly one source has all the words, and they name its first author or are its key. Otherwise the server asks. It also asks if an initial, a given name or a year might be another work's, as when `[@K. Smith]` fits only a work by John Smith and Kate Lee.

### Replies
A reply ends with `OK n open`, which counts the open questions, or is one line of `ERR code reason`. The codes are `unknown`, `bad`, `missing`, `exists`, `duplicate`, `open`, `limit` and `storage`, and a refused request changes nothing. These lines may come before `OK`:

- `REVISED key | old | new | chapters` says that a work's short form has changed in these earlier chapters.
- `AFFECTED key | chapters` says that this source, which was just added, corrected or first cited, affects these chapters. Only cited works are told apart, so a source often has its effect when it's first cited.
- `LOST 3.2 | words | key` says that an answer wasn't carried over to the chapter's new text, and gives its old place. All are listed, in their old order.
- `ASK 3.2 | line | words | why` is a new question, and up to 10 `OPTION` lines follow it. A reply has at most 20 questions.

### Editing a chapter
A chapter that's sent again unchanged keeps all its answers, and so does one in which you've only changed `[@` to `[@+` or back. If it has changed otherwise, each answer follows its citation's *setting*. That means its own words, in order, with the five words of text before its marker and the five after it. Other markers, locators, case, accents, punctuation and line breaks don't count.

An answer is carried over when exactly one citation in the old text has that setting, and exactly one in the new text. Otherwise it gets a `LOST` line, as it does when its chapter is removed, and any citation without an answer is matched or asked about afresh. Answers never pass between chapters.

### Saving and coming back
These commands get `ERR storage` on a server without `--data`. An unsaved thesis is never written to disk.

- `SAVE` saves the thesis, and from then on every accepted change before its `OK`. It replies `SAVED code`, and gives the same code again later. Keep the code to yourself, since it's all that anyone needs, and keep it safe, since it can't be recovered.
- `OPEN code` resumes a saved thesis, and goes on saving it. It replies `THESIS style | number of sources | chapter numbers`, with `-` for no chapters, and then as `QUESTIONS` does. It gets `ERR exists` if the connection already has a source, a chapter or a saved thesis, and otherwise `ERR missing` for an unknown code.
- `FORGET` deletes the saved thesis, so its code no longer works, and the connection goes on with it unsaved. It gets `ERR missing` if the thesis isn't saved.

The latest `OPEN` wins. The earlier connection's next request changes nothing, and gets `BYE opened elsewhere`. A change that can't be saved also gets `BYE`. After that or a crash, `OPEN` finds the last request wholly done or not done.

## Rarer rules
### Words in a marker
An abbreviation fits the same sources with or without its dots, whether it's in the marker, a surname, an organization's name or a title. So in matching, "U.S." is "US" and "Ph.D." is "PhD". In a given name, "A. L." isn't "Al".

In a title, a word with an apostrophe counts whole, and also as each of its parts that has two letters or more. So `archéologie` fits "L'archéologie du savoir".

If a source has all the words, a small word that it has only in its title rules out no other source. So `[@the World Bank 2019]` asks about both "The future of work" and "Poverty in Africa". The small words are a, an, and, at, by, for, from, in, of, on, the, to and with.

### Names in a sentence
The `+` of `[@+` isn't one of the citation's words, so it changes no match, and `ASK` and `LOST` leave it out. A `+` anywhere else is punctuation. In a list of three works or more, Harvard has no comma before the last "and".

`REVISED` shows the form that's used in parentheses, and lists the chapters with either kind of marker. Works that look alike only in a sentence, such as those by "Lee; Park" and "Lee and Park" in APA, get year letters in both forms once either is cited in one.

### Given names
Anything in brackets in a given name, even a nickname, is a note. It gives no initial, never shows in a citation, and doesn't make another person. The entry keeps it as typed, after that author's whole name, so `Smith, John (Ed.)` is listed as `Smith, J. (Ed.).`

A given name of just two or three capitals, after a surname that isn't all capitals, is initials, as if you had typed the dots. So `Tolkien, JRR` is listed as `Tolkien, J. R. R.`, and `WU, ANN` as `WU, A.`

A marker may still use those words as you typed them, and `OPTION` lines show what you typed.

### Duplicates
A source gets `ERR duplicate` if another has the same year, title and authors, where "Smith, J." may be "Smith, John". Given names are compared as you typed them, with their notes. Details don't count, so a volume or an edition goes in the title.

### The saved files
Each thesis has one file, which only the server's user can read. It's written afresh at each `SAVE` and `OPEN`, and whenever it would grow past twice its size at the last such writing, plus 64 KiB. Only one server can use a folder, so a second waits five seconds for it and then exits.

`OPEN` gets `ERR storage`, and leaves the file alone, if the file shows that anything before its last change is damaged. It shows that if its first writing isn't whole, if it goes on past the end of a damaged change, or if a later change's header follows the damage.

## Limits
### What can cite the wrong work without a question
A match goes by words alone, so check the bibliography, and use `ANSWER` to overrule a wrong one.

- **A work that you haven't sent can match another.** `[@World Bank 2019]` takes the World Health Organization's "Blood bank safety", and `[@Adam Smith]` takes Craig Smith's book about him. Send every source, or cite by keys.
- **"O'Brien's" in a title doesn't have the word "O'Brien".** So `[@Smith O'Brien]` takes "Life of O'Brien" over "O'Brien's war". Cite such works by their keys.
- **"U.S.E.P.A." isn't "US EPA",** but the one word "USEPA". A marker in one spelling passes over a source in the other, so spell a name in one way throughout.
- **"Smith, J." and "Smith, John" are two people.** With a 2019 work under each, `[@John Smith 2019]` takes the second. Give each author's name in one way.
- **A page that doesn't follow `|` is read as words.** `[@Smith 2019: 2]` takes "Tides, part 2" over "Kelp forests", and `[@smith kelp, p. 12]` loses its page. Always put `|` before a page.
- **A `;` in a locator begins another citation.** `[@brown | pp. 3; 12]` also cites a source whose key is `12`. Put commas between pages.
- **An edit can undo an overruled match.** If the answer is lost, the match applies again, and only a `LOST` line says so. Those lines are given once, and `OPEN` doesn't repeat them. So answer again after each, and check the chapter's citations if the reply was cut off.

### What can lose your text
- **Text can run as commands** after a misspelled `CHAPTER`, or after a line of just `.` in the text. A line that reads `Forget` then deletes the saved thesis. Check the command before you paste the text, and use `<<END`.
- **A chapter with no closing `.` swallows what follows,** even the next chapter, and so does one whose `.` has a space after it. Wait for each chapter's reply before you send more.
- **Some damage to a saved file can't be told from a crash.** That goes for damage to just its last change, a file that's cut short, and the loss of the header that begins a change along with every later header. `OPEN` then gives the thesis as it was before that point, with no warning, and writes the file afresh. So check the `THESIS` line, and keep a backup of the folder.
- **Replacing the folder under a running server lets a second server in,** and one can then lose the other's changes. Stop the server before you restore a backup.

### What can be left uncited
`[see @smith]`, `[-@smith]`, `[ @smith]` and `\\[@smith]` aren't markers, so they come back as they were, with no warning. Search the finished chapters for `@`.

### Names and titles that look alike
- **One work can be listed twice if it's spelled in two ways.** "The Ph.D. glut" and "The PhD glut" are two works. So are "A U.S. view" and "A US view", "Kelp: a history" and "Kelp. A history", «Kelp» and “Kelp”, and one title by "Yılmaz" and by "YILMAZ". So is one by `van der Berg, Jan` and by `Berg, Jan van der`. Send each work once.
- **Two citations can look the same, and get no letters.** That happens with "U.S. E.P.A." and "US EPA", with "Şahin" and "ŞAHİN", and with look-alike letters such as a Cyrillic "С" and a Latin "C". Use `CORRECT` to spell each author in one way.
- **Two works can be refused as one,** such as an author's two pieces called "Editorial" in one year. Add the journal to one's title.
- **Different authors can get letters that they don't need,** as in `Al Smith, 2019a` and `A. L. Smith, 2019b`. The citations are still distinct, so you can leave the letters or remove them by hand.

### Entries that can look wrong
- **An organization with a comma is taken for a person,** so `Apple, Inc.` is listed as `Apple, I.` Leave the comma out.
- **Authors in another format come out wrong.** `Lee, Ann; et al.` is cited as `Lee & et al.` List every author as `Surname, Given`.
- **Some entries are out of the usual order.** They're sorted by given names that may not be shown, "The World Bank" is under T, and names that begin with Æ, Œ or Ħ come after Z. "A.I. and you", "À propos" and "A-level results" are filed without their first letter, and "vol. 10" comes before "vol. 2", which affects year letters too. Write "vol. 02" or "World Bank" where you can, and otherwise reorder the finished thesis by hand.

### Sizes and times
A thesis has chapters 0 to 99, of 4 MiB each and 16 MiB in all. It may have 3,000 sources in 1 MiB, and 20,000 citations that come to 16 MiB when finished. A command has up to 8,192 bytes, and a rough citation 500 bytes and 40 words.

The server says `BYE` and closes after two hours of silence, five minutes of it partway through a request, or a command of over 4 MiB. Read each reply as it comes, since a connection that has been too full to write to for a minute is reset.

Send a large thesis's sources before its chapters. With 20,000 citations already sent and saved, 3,000 sources take about a minute, where they'd take a second if they came first.

The server has no quotas. Within the limits, 1 MiB of contrived sources holds about 170 MB, and a contrived thesis takes 10 s of CPU for each change, or up to 30 s if its citations are all abbreviations. `OPEN` takes under a second on the largest thesis of ordinary sources, but about 18 s if 3,000 of them share a title, a year and a long list of names. Once memory is full, a writer who adds more may lose her connection.

## What's proved, and what's only tested
The compiler checks a proof for every input, while a test tries only some. The numbers here are those of the rules in NOTES.md.

1. **Short forms.** It's proved that two different sources never get exactly the same short form, whether both are in parentheses or both in sentences. A work's two forms are written from the same source, the same choice of authors and initials, and the same year letter. `FINISH` fills each marker with just its own citations' forms and locators, in order, and uses the form for a sentence just when the marker begins with `[@+`. Choosing the initials, authors and letters is only tested, and so is telling apart forms that differ only in case or punctuation.
2. **The bibliography.** It's proved to have one entry for each cited source and no others, each written from that source and its year letter. The reference list never has a key twice, or two sources that count as one work. Deciding what counts as one work is only tested, and so is that a reader can get from a citation to its entry.
3. **Your text.** It's proved that every marker is found, and that nothing else is taken for one. Each part of a marker becomes a citation, without the `+` of `[@+`. Only `CHAPTER` changes a chapter's text, and `FINISH` returns every chapter with just its markers replaced.
4. **Upload order.** It's proved that citations depend on what the thesis holds now, and not on how it got there. Two chapters with different numbers are stored the same in either order, if both orders are accepted. If `FINISH` is then accepted in both, it gives the same reply, and the same answers were carried over. If both chapters are new, the limits accept both orders or neither. Orders with sources and answers in between are only tested.
5. **No guessing.** It's proved that a citation means the source that you answered, or else its certain match, and is otherwise an open question. An answer stands until you answer again or change that chapter. `FINISH` is refused while a question is open, and otherwise only for its size. A match is never certain if another source has all the words. Nor is it if some words remain without the small ones that the match has only in its title, and another source has all of those. That rests on steps that are only tested: finding the words of a citation and a source, reading their apostrophes, abbreviations and initials, and deciding which words are small, name the first author or might be another work's.
6. **Reports.** It's proved that when a work's form in parentheses changes, a `REVISED` line gives both forms and just the chapters whose citations were revised, apart from a chapter that you've just sent. After `SOURCE` or `CORRECT`, `AFFECTED` lists every chapter where such a form or a match changed. Finding the chapters where only a sentence changed is only tested, and so is `AFFECTED` after `CHAPTER` or `ANSWER`.
7. **Coming back.** It's proved that a change to a saved thesis gets `OK` only after a write has been synced to the disk. `OPEN` replaces only an empty thesis. A connection that's saving a thesis checks that it hasn't been opened elsewhere before it saves a change or obeys `FORGET`. The rest is only tested: what's written, reading it back, opening an earlier version's file, telling damage from a crash, surviving a crash, connections taking turns, and all that `SAVE` and `OPEN` do on the disk. That includes whether they could overwrite or delete saved work.
8. **Your code.** It's proved that no request but `SAVE` or `OPEN` saves anything from a connection whose thesis is unsaved. It's only tested that a saved thesis is found by its code alone, and that the code is never written to the disk or logged.
9. **Edits.** It's proved that a chapter keeps all its answers if it's sent again unchanged, or with only the `+` of `[@+` changed. After any other edit, an answer is carried over just when exactly one citation in each text has its setting, and only to that citation. Every answer that isn't carried over gets a `LOST` line. A setting holds the citation's own words, but finding the words around it is only tested.

A refused request is also proved to leave the connection's thesis as it was.

The proofs don't cover a panic, or a request that runs past its time or memory. Either ends that connection. These are only tested too, for all the rules:

- **Reading requests.** That means finding where one ends, parsing it, splitting a citation into its words and locator, reading a given name's notes and initials, accepting every valid request, and storing the style and sources that you sent.
- **Wording.** That means how a short form, an entry or a line of a reply is written, the order of the entries and the `LOST` lines, which `ASK` and `OPTION` lines you get, and that a reply has no extra `REVISED`, `AFFECTED` or `LOST` lines.
- **Connections.** That means carrying text over the socket, keeping your thesis from one request to the next, and the limits' values.

The tests compare random dialogues with a plain model, which is in src/model.tests. Simulations kill the server, cut the power and fail the disk as it writes. To check it all, run `stet prove --thorough` and then `stet test --thorough --scripts`, which also runs the example above.
