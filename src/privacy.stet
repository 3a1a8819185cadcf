// Proves that asking for a file or its download tells a member nothing about anyone else's. Nothing
// calls this code.
import error
import server/http { SignedIn }
import server/private_rows { Private }
import ./state { Download, Review, State, Summary }
import ./submissions { FileResponse, stored_download, stored_file }

type Outcome = shown(FileResponse) | downloaded(Download) | refused(error.Error)

fn outcome(state: State, caller: SignedIn<Text>, id: Str, is_download: Bool) -> Outcome {
  if is_download {
    return :downloaded(stored_download(state, caller, id) catch refusal {
      return :refused(refusal)
    })
  }

  :shown(stored_file(state, caller, id) catch refusal { return :refused(refusal) })
}

// Adding, changing or removing someone else's file makes no difference to the reply, whichever id
// is asked for. `fails nothing` makes sure that refusals are compared too.
pub fn others_files_change_no_reply(
  edit state: State,
  caller: SignedIn<Text>,
  asked_id: Str,
  is_download: Bool,
  other_key: (Text, Text),
  summary: Private<Summary>?,
  review: Private<Review>?,
) -> ProofOnly<Bool> fails nothing {
  claim result

  if other_key.0 == caller.id { return proof_only(true) }
  before = outcome(state, caller, asked_id, is_download)
  state.remove_file(other_key)
  if summary is some(row) { state.summaries.put(other_key, row) }
  if review is some(row) { state.reviews.put(other_key, row) }
  after = outcome(state, caller, asked_id, is_download)
  proof_only(identical(before, after))
}
