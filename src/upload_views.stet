// How a client asks for a revision, and is shown a list or a log as it stood then.
import json { Json }
import server/http
import ./histories { Version }
import ./state { State }

// Reads ?revision=N, which is the latest if it's left out.
pub data AsOf is http.Query { revision: Int? }

pub fn AsOf.revision_in(self, state: State) -> Int {
  revision = @revision else state.revision
  state.check_revision(revision)
  revision
}

pub data UploadView<T: Owned> { revision: Int, uploaded_at: Moment, content: Frozen<T> }
pub UploadView<T: Json + Owned> is Json

pub fn UploadView.of(version: Version<T>) -> UploadView<T> {
  Version { revision, upload } = version
  UploadView { revision, uploaded_at: upload.at, content: upload.content }
}
