// A part's files, and the means to add more.
import icons { Icon }
import uploads
import widgets/dialog
import ../../src/attachments { ShownFile }
import ../../src/chains { Place }

action attach(file: File, place: Place) {
  overlap if running

  _ = await uploads.send(
    file,
    () => await Server.attachments.add(place, file),
    group: group_of(place),
  )
}

fn group_of(place: Place) -> Text { "{place.chain_id}/{place.number}" }

pub view FileList(place: Place, files: List<ShownFile>, may_attach: Bool) {
  if not files.is_empty() {
    <ul class="list files" aria-label="Files">
      for file in files { <FileRow place={place} file={file}/> }
    </ul>
  }
  if may_attach {
    <uploads.DropZone class="attach" on.files={for file in value { attach(file, place) }}>
      <div class="row">
        <uploads.FileButton class="small" on.files={for file in value { attach(file, place) }}>
          <Icon name={icons.paperclip}/>"Attach files"
        </uploads.FileButton>
        <small class="muted">"or drop them here, up to 10 MB each"</small>
      </div>
      <uploads.UploadList group={group_of(place)}/>
    </uploads.DropZone>
  }
}

view FileRow(place: Place, file: ShownFile) {
  <li>
    <Icon name={icons.file_text}/>
    <div>
      <a href="/files/{place.chain_id}/{place.number}/{file.id}" download={file.name}>
        {file.name}
      </a>
      <small>{file.uploader}</small>
    </div>
    if file.may_remove {
      <button
        class="ghost small"
        aria-label="Remove {file.name}"
        on.click={
          if await dialog.confirm("Remove {file.name}?", accept: "Remove", is_destructive: true) {
            await Server.attachments.remove(place, file.id)
          }
        }
      >
        "Remove"
      </button>
    }
  </li>
}
