// The routes where translators submit subtitle files, read the reports on them, and download
// them repaired.
import error
import json { Json }
import server/http { Created, Reply, Request, Response, SignedIn }
import server/private_rows { Private }
import server/saved_state { Tx }
import server/verbs { Verbs }
import ./access
import ./repair { Outcome, Report }
import ./reviews { Submission }
import ./state { database, Download, Review, State, Summary }
import ./style { Style }

pub fn add_routes(edit router: http.Router<Text>) {
  router.read("GET /files", list)
  router.write("DELETE /files/:id", delete)
  router.with(http.Options { max_body: 4 << 20, cpu: 2s, time_limit: 60s }, group => {
    group.write("POST /files", submit)
    group.read("GET /files/:id", show)
    group.read("GET /files/:id/download", download)
  })
}

pub data FileResponse is Json {
  id: Text,
  title: Text,
  language: Text,
  submitted_at: Moment,
  style: Style,
  report: Report,
}

fn FileResponse.new(id: Str, summary: Summary, review: Review) -> FileResponse {
  Summary { title, language, submitted_at, .. } = summary
  FileResponse { id, title, language, submitted_at, style: review.style, report: review.report }
}

fn stored_style(language: Str) -> Style? {
  claim any saved_state.Database<State>.state(_) returned state {
    result == state.styles.get(language.lower_ascii())
  }

  database.state().styles.get(language.lower_ascii())
}

// The repair is worked out before the change, so that other writers don't wait for it. The style
// may be replaced meanwhile, so the one that was used is saved with the report.
fn submit(caller: SignedIn<Text>, request: Request, sent: Submission) -> Response {
  // What's saved is the review of this submission, under its own language's style.
  claim before Submission.review(submission, style) {
    submission == sent
      and any stored_style(language) returned found { language == sent.language and found == style }
  }

  claim before save_file(_, _, submission, saved) {
    submission == sent and any Submission.review(_, _) returned review { saved == review }
  }

  claim if succeeds {
    last saved_state.Database<State>.write(_, _, _, _) returned reply and identical(reply, result)
  }

  style = stored_style(sent.language)
  review = request.compute(() => sent.review(style)) catch refusal {
    // This may be a retry of a file that's saved already, and then a write gives the first reply.
    return database.write(request, caller, (_, _) => fail refusal)
  }

  database.write(request, caller, (state, tx) => save_file(edit state, edit tx, sent, review))
}

// Stores the review as a new file of the user's, and replies with just what was stored.
fn save_file(edit state: State, edit tx: Tx, sent: Submission, review: Review) -> Response {
  claim if succeeds {
    any Tx.new_id(_) returned id {
      (title, language, submitted_at) = (sent.title, sent.language.lower_ascii(), tx.now)
      summary = Summary { title, language, submitted_at, outcome: review.report.outcome }
      file = FileResponse {
        id,
        title,
        language,
        submitted_at,
        style: review.style,
        report: review.report,
      }

      state.summaries.row((tx.user_id, id)) == Private(tx.user_id, summary)
        and state.reviews.row((tx.user_id, id)) == Private(tx.user_id, review)
        and identical(result, Created(file).respond())
    }
  }

  id = tx.new_id()
  key = access.writer_for(tx).key(id)
  summary = Summary {
    title: sent.title,
    language: sent.language.lower_ascii(),
    submitted_at: tx.now,
    outcome: review.report.outcome,
  }

  state.summaries.insert(key, Private(tx.user_id, summary))
  state.reviews.insert(key, Private(tx.user_id, review))
  Created(FileResponse(id, summary, review)).respond()
}

fn show(caller: SignedIn<Text>, request: Request, id: Str) -> FileResponse {
  database.read(request, state => stored_file(state, caller, id))
}

pub fn stored_file(state: State, caller: SignedIn<Text>, id: Str) -> FileResponse {
  claim if succeeds {
    result.id == id and any access.Viewer.review(_, _, _) returned review {
      result.style == review.style
        and result.report == review.report
        and state.reviews.row((caller.id, id)) == Private(caller.id, review)
    }
  }

  viewer = access.viewer_for(caller)
  FileResponse(id, viewer.summary(state, id), viewer.review(state, id))
}

fn download(caller: SignedIn<Text>, request: Request, id: Str) -> Response {
  file = database.read(request, state => stored_download(state, caller, id))
  http.bytes(200, "{file.format.media_type}; charset=utf-8", copy file.text.bytes)
}

pub fn stored_download(state: State, caller: SignedIn<Text>, id: Str) -> Download {
  claim if succeeds {
    any access.Viewer.review(_, _, _) returned review {
      review.download == result and state.reviews.row((caller.id, id)) == Private(caller.id, review)
    }
  }

  review = access.viewer_for(caller).review(state, id)
  review.download
    else fail error.conflict("This file wasn't sent as SRT or WebVTT.", code: "no_source")
}

type PageSize = Int where 1 <= it <= 200
data WantedPage is http.Query { from: Text = "", limit: PageSize = 50 }

data ListedFile { id: Text, title: Text, language: Text, submitted_at: Moment, outcome: Outcome }
data FileList { files: List<ListedFile>, next: Text? }
FileList is Json { writes_null = true }

fn list(caller: SignedIn<Text>, request: Request, wanted: WantedPage) -> FileList {
  database.read(request, state => {
    viewer = access.viewer_for(caller)
    newest_first = state.summaries.all().under(caller.id).reversed()
    page = newest_first.page(wanted.from, wanted.limit, ((_, id), stored) => {
      Summary { title, language, submitted_at, outcome } = try viewer.read_summary(stored)
      ListedFile { id, title, language, submitted_at, outcome }
    })

    FileList { files: page.items, next: page.next }
  })
}

fn delete(caller: SignedIn<Text>, request: Request, id: Str) -> Response {
  database.write(request, caller, (state, tx) => {
    viewer = access.writer_for(tx)
    _ = viewer.summary(state, id)  // This fails unless the viewer has such a file.
    state.remove_file(viewer.key(id))
    http.empty(204)
  })
}
