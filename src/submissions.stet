// The routes where translators submit subtitle files, and read the reports on them.
import error
import json { Json }
import server/http { Created, Reply, Request, Response, SignedIn }
import server/private_rows { Private }
import server/verbs { Verbs }
import ./access
import ./faults { Checker }
import ./repair { Outcome, repair, Report }
import ./state { database, Review, Summary }
import ./style { LanguageTag, Shift, Style }
import ./subtitles { Frame, FrameRate, is_in_order, Subtitle }

pub fn add_routes(edit router: http.Router<Text>) {
  router.read("GET /files", list)
  router.write("DELETE /files/:id", delete)
  router.with(http.Options { max_body: 4 << 20, cpu: 2s, time_limit: 60s }, group => {
    group.write("POST /files", submit)
    group.read("GET /files/:id", show)
  })
}

type Title = Text where 1 <= it.char_count() <= 200
type SentText = Text where it.size <= 2_000
type SentSubtitles = List<SentSubtitle> where it.size <= 10_000

data SentSubtitle { start: Frame, end: Frame, text: SentText }
  where start < end, "must end after it starts"

data Submission is Json {
  title: Title,
  language: LanguageTag,
  frame_rate: FrameRate,
  cuts: List<Frame>,
  subtitles: SentSubtitles,
  max_shift_frames: Shift?,
}

// The language's style, with the translator's own allowed distance if they gave one.
fn Submission.style(self) -> Style {
  stored = database.state().styles.get(@language.lower_ascii())
  style = error.check_field("language", stored, "has no style yet")
  shift = @max_shift_frames else return style
  narrowed = if shift <= style.max_shift_frames {
    some(Style { ..style, max_shift_frames: shift })
  } else {
    none
  }

  error.check_field("max_shift_frames", narrowed, "is more than the language's style allows")
}

data FileResponse is Json {
  id: Text,
  title: Text,
  language: Text,
  submitted_at: Moment,
  style: Style,
  report: Report,
}

fn FileResponse.new(id: Str, summary: Summary, review: Review) -> FileResponse {
  Summary { title, language, submitted_at, .. } = summary
  FileResponse { id, title, language, submitted_at, style: review.style, report: review.report }
}

// The repair is worked out before the change, so that other writers don't wait for it. The style
// may be replaced meanwhile, so the one that was used is saved with the report.
fn submit(caller: SignedIn<Text>, request: Request, sent: Submission) -> Response {
  subtitles =
    sent.subtitles.map(each => Subtitle { start: each.start, end: each.end, text: each.text })
  if not is_in_order(subtitles) {
    fail error.bad_request("List the subtitles in the order that they start.", code: "out_of_order")
  }

  (cuts, frame_rate, style) = (sent.cuts.map(cut => Int(cut)), sent.frame_rate, sent.style())
  report = request.compute(() => repair(subtitles, Checker(style, frame_rate, cuts)))
  review = Review { style, report }

  database.write(request, caller, (state, tx) => {
    id = tx.new_id()
    key = access.writer_for(tx).key(id)
    summary = Summary {
      title: sent.title,
      language: sent.language.lower_ascii(),
      submitted_at: tx.now,
      outcome: review.report.outcome,
    }

    state.summaries.insert(key, Private(tx.user_id, summary))
    state.reviews.insert(key, Private(tx.user_id, review))
    Created(FileResponse(id, summary, review)).respond()
  })
}

fn show(caller: SignedIn<Text>, request: Request, id: Str) -> FileResponse {
  database.read(request, state => {
    viewer = access.viewer_for(caller)
    FileResponse(id, viewer.summary(state, id), viewer.review(state, id))
  })
}

type PageSize = Int where 1 <= it <= 200
data WantedPage is http.Query { from: Text = "", limit: PageSize = 50 }

data ListedFile { id: Text, title: Text, language: Text, submitted_at: Moment, outcome: Outcome }
data FileList { files: List<ListedFile>, next: Text? }
FileList is Json { writes_null = true }

fn list(caller: SignedIn<Text>, request: Request, wanted: WantedPage) -> FileList {
  database.read(request, state => {
    viewer = access.viewer_for(caller)
    newest_first = state.summaries.all().under(caller.id).reversed()
    page = newest_first.page(wanted.from, wanted.limit, ((_, id), stored) => {
      Summary { title, language, submitted_at, outcome } = try viewer.read_summary(stored)
      ListedFile { id, title, language, submitted_at, outcome }
    })

    FileList { files: page.items, next: page.next }
  })
}

fn delete(caller: SignedIn<Text>, request: Request, id: Str) -> Response {
  database.write(request, caller, (state, tx) => {
    viewer = access.writer_for(tx)
    _ = viewer.summary(state, id)  // This fails unless the viewer has such a file.
    state.remove_file(viewer.key(id))
    http.empty(204)
  })
}
