// The files on a part. They can't change once it's submitted, so what's accepted is what was seen.
import calls
import codec
import server/backend { After, Request, Tx, User }
import server/backend_uploads { SavedFile }
import server/http
import server/private_rows { Private }
import ./access
import ./account
import ./chains { Place }
import ./state { Attachment, database, State }

const max_files = 20

pub data ShownFile { key id: Text, name: Text, uploader: Text, may_remove: Bool }

export query list(user: User, db: State, place: Place) -> List<ShownFile> {
  chain = access.chain_for(db, user, place, :open)
  access.attachments(db, user, place)
    .sorted_by(attachment => attachment.at)
    .map(attachment => ShownFile {
      id: attachment.id,
      name: attachment.file.name,
      uploader: account.name_of(db, attachment.uploader_id),
      may_remove: access.removal_refusal(chain, user, attachment) is none,
    })
}

export mutation add(
  _user: User,
  place: Place,
  file: calls.Upload<10_000_000>,
) -> After<NewFile, ()> {
  run in background

  After(NewFile { place, file })
}

data NewFile { place: Place, file: calls.Upload<10_000_000> }

NewFile is backend_uploads.Change {
  fn save(self, user: User, edit db: State, edit tx: Tx, file: SavedFile) {
    _ = access.chain_for(db, user, @place, :attach)
    if db.attachments.count_under(@place.key()) >= max_files {
      fail calls.invalid("A part can't have more than {max_files} files.")
    }

    id = codec.hex(Random.bytes(10))
    attachment = Attachment { id, place: @place, uploader_id: user.id, at: tx.now, file }
    db.attachments.insert((@place.key(), id), Private(@place.key(), attachment))
  }
}

export mutation remove(user: User, edit db: State, place: Place, id: Text) {
  attachment = access.attachment(db, user, place, id)
  chain = access.chain_for(db, user, attachment.place, :open)
  if access.removal_refusal(chain, user, attachment) is some(reason) {
    fail calls.forbidden(reason)
  }

  db.attachments.remove((place.key(), id))
}

pub fn send(
  caller: http.SignedIn<Text>,
  edit out: http.Stream,
  request: Request,
  chain_id: Str,
  number: Size,
  id: Str,
) {
  folder = database.upload_folder()
  backend_uploads.send(request, caller, database.state(), folder, edit out, (db, user) => {
    access.attachment(db, user, Place { chain_id, number }, id).file
  })
}
