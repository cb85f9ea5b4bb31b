// One writer's dialogue. Nothing here uses the network.
import ./chapter { Chapter, ChapterNumber, Place }
import ./draft { Draft }
import ./edits
import ./finish
import ./helper_thread { off_core }
import ./protocol { Request }
import ./questions
import ./refusal { Refusal }
import ./revisions { Change }
import ./thesis { Thesis }

pub type Session { pub readonly thesis: Thesis, draft: Draft }

// This isn't a claim on the type, since a request that's aborted leaves the draft behind. The
// connection then ends.
pub spec fn Session.is_current(self) -> Bool { identical(@draft, Draft(@thesis)) }

pub fn Session.new() -> Session {
  claim result.is_current()

  Session { thesis: Thesis(), draft: Draft(Thesis()) }
}

pub fn Session.resume(take thesis: Thesis) -> Session {
  claim if succeeds { result.is_current() and identical(result.thesis, old thesis) }

  draft = off_core(() => Draft(thesis))
  Session { thesis, draft }
}

spec fn change_by(request: Request, after: Thesis) -> Change? {
  match request {
    :set_style(_) => :style
    :add_source(source) | :correct_source(source) =>
      :source(try after.references.sources.find_where(it => it.key == source.key))
    :put_chapter(number, _) => :chapter(number)
    :answer(_, _) => :answer
    :questions(_) | :finish | :save | :open(_) | :forget | :quit => none
  }
}

// Returns the reply, whose last line begins with OK.
pub fn Session.respond(edit self, take request: Request) -> Text {
  // The draft is that of the thesis after every request, and a refused one changes nothing.
  proved require @is_current()
  claim if succeeds { @is_current() }
  claim if fails Refusal(_) { identical(self, old self) }

  claim if succeeds and old request is :put_chapter(number, chapter) {
    edited = edits.carry_answers(old @thesis.chapters[number], chapter)
    @thesis.is_after_upload(old @thesis, number, edited.chapter)
  }

  // The answers that the chapter lost come right after the report on the drafts.
  claim if succeeds and old request is :put_chapter(number, chapter) {
    edited = edits.carry_answers(old @thesis.chapters[number], chapter)
    revised = revisions.report(@thesis, old @draft, @draft, :chapter(number))
    lost = edits.report(@thesis.references.sources, number, edited.lost)
    result.bytes.starts_with(revised.bytes + lost.bytes)
  }

  // No other request touches a chapter's text.
  claim every number, chapter in @thesis.chapters {
    (old request is :put_chapter(sent, _) and sent == number)
      or chapter?.layout == old @thesis.chapters[number]?.layout
  }

  claim if succeeds and old request is :finish {
    identical(self, old self) and result == finish.write(@thesis, @draft) + @status()
  }

  claim if fails Refusal(_) and old request is :finish { finish.may_refuse(old @draft) }

  // The reply to a change begins with the report on the drafts before and after it.
  claim if succeeds and change_by(old request, @thesis) is some(change) {
    result.starts_with(revisions.report(@thesis, old @draft, @draft, change))
  }

  // An answer is obeyed, and only another answer or a new text of its chapter can undo it.
  claim if succeeds and old request is :answer(place, key) {
    @draft.work_at(place) is some(id) and @thesis.references.sources.get(id)?.key == key
  }

  claim every place: Place {
    match old request {
      :answer(answered, _) if answered == place => true
      :put_chapter(number, _) if number == place.chapter => true
      else => @thesis.citation_at(place) == (old @thesis).citation_at(place)
    }
  }

  match take request {
    :set_style(style) => {
      @thesis.style = style
      @redraft(:style)
    }
    :add_source(source) => {
      id = @thesis.references.add(source)
      @redraft(:source(id))
    }
    :correct_source(source) => {
      id = @thesis.references.correct(source)
      @redraft(:source(id))
    }
    :put_chapter(number, chapter) => {
      edited = off_core(() => edits.carry_answers(@thesis.chapters[number], chapter))
      lost_lines = edits.report(@thesis.references.sources, number, edited.lost)
      @thesis.put_chapter(number, take edited.chapter)
      @redraft(:chapter(number), lost_lines)
    }
    :answer(place, key) => {
      @thesis.answer(place, key)
      @redraft(:answer)
    }
    :questions(number) => @questions(number)
    :finish => off_core(() => finish.write(@thesis, @draft)) + @status()
    // On a server that has a folder, saving.stet responds to these.
    :save | :open(_) | :forget => fail Refusal(:storage, "this server was started without --data")
    :quit => "OK bye\n"
  }
}

// This is here for its claim. If two chapters and then FINISH are accepted in both orders, they
// leave the same thesis, with the same answers carried over, and FINISH gives the same reply.
pub fn uploads_finish_alike(
  session: Session,
  m: ChapterNumber,
  a: Chapter,
  n: ChapterNumber,
  b: Chapter,
) -> ProofOnly<Bool> {
  proved require session.is_current() and m != n
  claim if succeeds { result }

  var one_way = copy session, other_way = copy session
  _ = one_way.respond(:put_chapter(m, a))
  _ = one_way.respond(:put_chapter(n, b))
  _ = other_way.respond(:put_chapter(n, b))
  _ = other_way.respond(:put_chapter(m, a))
  replies = (one_way.respond(:finish), other_way.respond(:finish))
  proof_only(identical(one_way.thesis, other_way.thesis) and replies.0 == replies.1)
}

// Brings the draft up to date, and says what changed.
fn Session.redraft(edit self, change: Change, lost_lines: Str = "") -> Text {
  before = replace(edit @draft, off_core(() => Draft(@thesis)))
  new_questions = @draft.open_questions()
    .filter(place => change == :chapter(place.chapter) or before.work_at(place) is not none)
  off_core(
    () => revisions.report(@thesis, before, @draft, change)
      + lost_lines
      + questions.ask(@thesis, new_questions)
  ) + @status()
}

pub fn Session.questions(self, number: ChapterNumber?) -> Text {
  places = @draft.open_questions().filter(place => number is none or place.chapter == number)
  off_core(() => questions.ask(@thesis, places)) + @status()
}

pub fn Session.status(self) -> Text { "OK {@draft.open_questions().size} open\n" }
