// A rehearsal's recording, which everyone in the piece can listen to.
import calls { Seen, Upload }
import server/backend { After, Request, Tx, User }
import server/backend_uploads { SavedFile }
import server/http
import ../share/elapsed { Elapsed }
import ./access
import ./rows { Recording }
import ./state { database, State }

data NewRecording { piece_id: Text, rehearsal_id: Text, file: Upload<50_000_000> }

NewRecording is backend_uploads.Change {
  fn save(self, user: User, edit db: State, edit tx: Tx, file: SavedFile) -> Text {
    var rehearsal = access.rehearsal(db, access.viewer(db, user, @piece_id, :lead), @rehearsal_id)
    if not file.is_recording() {
      fail calls.invalid("Choose a recording, such as an MP3 or an M4A.")
    }

    if rehearsal.recording is not none {
      fail calls.invalid("This rehearsal already has a recording.")
    }

    id = tx.new_id()
    rehearsal.recording = Recording { id, file }
    rehearsal.recordings_added += 1
    db.rehearsals.put((@piece_id, @rehearsal_id), rehearsal)
    id
  }
}

// Returns the new recording's id.
export mutation add(
  _user: User,
  piece_id: Text,
  rehearsal_id: Text,
  file: Upload<50_000_000>,
) -> After<NewRecording, Text> {
  run in background

  After(NewRecording { piece_id, rehearsal_id, file })
}

export mutation remove(
  user: User,
  edit db: State,
  piece_id: Text,
  rehearsal_id: Text,
  id: Seen<Text?>,
) {
  var rehearsal = access.rehearsal(db, access.viewer(db, user, piece_id, :lead), rehearsal_id)
  id.check_unchanged(rehearsal.recording?.id)
  rehearsal.recording = none
  rehearsal.timing.lead_in = Elapsed(0)
  db.rehearsals.put((piece_id, rehearsal_id), rehearsal)
}

// The address has the recording's own id, so that a page never goes on playing one that's replaced.
pub fn send(
  caller: http.SignedIn<Text>,
  edit out: http.Stream,
  request: Request,
  piece_id: Str,
  rehearsal_id: Str,
  id: Str,
) {
  folder = database.upload_folder()
  backend_uploads.send(request, caller, database.state(), folder, edit out, (db, user) => {
    rehearsal = access.rehearsal(db, access.viewer(db, user, piece_id, :read), rehearsal_id)
    if rehearsal.recording is some(found) and found.id == id { return found.file }
    fail calls.not_found()
  })
}
